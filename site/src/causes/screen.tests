import test_tabs { css }
import ../pages { open_with, table_rows }
import ../rules/diary { Diary }
import ../rules/fixtures { team, woken }

with test_tabs

// The outage costs the most, but came only once. One of the flaps falls inside it.
fn troubled() -> Diary {
  team([
    ("2027-02-18", woken("01:00", 185, "Outage")),
    ("2027-02-18", woken("02:00", 5, "Flap")),
    ("2027-02-20", woken("01:00", 5, "Flap")),
    ("2027-02-20", woken("05:00", 5, "Flap")),
    ("2027-02-22", woken("03:00", 15, "Disk")),
    ("2027-02-27", woken("04:00", 15, "Disk")),
  ])
}

test "causes are listed by the rest that they cost, and the worst recurring one is named" {
  tab = open_with(troubled(), "/causes")
  expect table_rows(tab) == [
    "Outage | 67% | 3h 20m | 1 | 1 | Feb 18, 2027",
    "Disk | 20% | 1h | 2 | 2 | Feb 27, 2027",
    "Flap | 13% | 40m | 2 | 3 | Feb 20, 2027",
  ]
  expect tab.texts(css(".headline > *")) == [
    "Fix “Disk” first",
    "No other recurring problem costs more rest. It took 1h over 2 nights, which is 20% of the 5h that was lost.",
  ]

  track = tab.bounding_boxes(css(".track"))[1]
  expect (tab.bounding_boxes(css(".track i"))[1].width - track.width / 5.0).abs() < 1.0
}

test "each interruption is marked in its cause's lane, at its time" {
  tab = open_with(troubled(), "/causes")
  marks = tab.bounding_boxes(css("[aria-label='When Disk strikes'] i"))
  expect marks.size == 2
  for (mark, hour) in [(marks[0], "03:00"), (marks[1], "04:00")] {
    label = tab.bounding_box(css(".axis span", text: hour))
    expect (mark.x - label.x - label.width / 2.0).abs() < 1.0
  }
}

test "nothing is called recurring before it has come back" {
  expect open_with(team(), "/causes").is_visible("Nothing has woken anyone in this period.")
  tab = open_with(team([("2027-02-18", woken("01:00", 10))]), "/causes")
  expect tab.texts(css(".headline > *"))
    == ["No recurring problem has cost any rest", "25m of rest was lost in all."]
}

test "two causes can be merged, and then count as one" {
  tab = open_with(troubled(), "/causes")
  tab.click("Rename Flap")
  tab.type("New name", " ")
  expect tab.is_disabled("Save")
  tab.type("New name", "outage")
  tab.click("Merge")
  expect table_rows(tab)
    == ["Outage | 80% | 4h | 2 | 4 | Feb 20, 2027", "Disk | 20% | 1h | 2 | 2 | Feb 27, 2027"]
}
