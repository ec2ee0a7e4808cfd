import test_tabs { BrowserTab, css, role, wait }
import ../pages { last_night, open_with }
import ../rules/fixtures { woken }

with test_tabs

fn open_broken_night() -> BrowserTab {
  open_with(last_night([woken("03:30", 10), woken("02:00", 40), woken("02:30", 20)]))
}

test "the timeline shows what each part of the night went on" {
  tab = open_broken_night()
  labels = List.filled_by(
    tab.count(css(".bands li")),
    i => tab.name_of(css(".bands li:nth-child({i + 1})")),
  )
  expect labels == [
    "Rest, 23:00–02:00",
    "On an incident, 02:00–02:50",
    "Falling asleep again, 02:50–03:05",
    "Too short to sleep, 03:05–03:30",
    "On an incident, 03:30–03:40",
    "Falling asleep again, 03:40–03:55",
    "Rest, 03:55–07:00",
  ]
  expect tab.texts(css(".bands .longest b")) == ["3h 5m"]
  expect tab.texts(css("figcaption b")) == ["6h 5m", "1h", "30m", "25m"]
}

test "the keyboard can reach each part of the night, and is shown its times" {
  tab = open_broken_night()
  tab.focus("Next night")
  for _ in 0..4 { tab.press("tab") }
  wait(1s)
  expect tab.texts(role(:tooltip)) == ["Too short to sleep, 03:05–03:30"]
}

test "bands and markers are drawn under the hours that they belong to" {
  tab = open_broken_night()
  two = tab.bounding_box(css(".axis span", text: "02:00"))
  three = tab.bounding_box(css(".axis span", text: "03:00"))
  hour = three.x - two.x
  band = tab.bounding_box(css(".bands li:nth-child(2)"))
  markers = tab.bounding_boxes(css(".markers span"))
  expect (band.x - two.x - two.width / 2.0).abs() < 1.0
  expect (band.width - hour * 50.0 / 60.0).abs() < 1.0
  expect (markers[0].x - band.x).abs() < 1.0 and (markers[0].width - hour * 40.0 / 60.0).abs() < 1.0
  expect (markers[2].x - band.x - hour * 1.5).abs() < 1.0
  expect not markers[0].overlaps(markers[1])
}

test "the timeline stretches to take in incidents from the evening and the morning" {
  tab = open_with(last_night([woken("21:10", 30), woken("08:00", 45)]))
  hours = tab.texts(css(".axis span"))
  expect (hours.first(), hours.last()) == ("22:00", "08:00")
}
