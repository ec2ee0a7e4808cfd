import test_tabs { BrowserTab, css }
import ../pages { open_with }
import ../rules/fixtures { team, woken }

with test_tabs

// A quiet night's timeline runs for nine hours from 22:30.
fn x_at(tab: BrowserTab, hours_in: F64) -> F64 {
  tab.bounding_box(css(".picker")).width * hours_in / 9.0
}

fn point(tab: BrowserTab, hours_in: F64) { tab.point_at(css(".picker"), x_at(tab, hours_in), 20.0) }

test "a drag in either direction fills in the times, and logs nothing by itself" {
  is_backward = each(false, true)
  tab = open_with(team())
  point(tab, if is_backward { 4.5 } else { 3.75 })
  tab.pointer_down()
  point(tab, if is_backward { 3.75 } else { 4.5 })
  tab.pointer_up()
  expect (tab.value("Woken at"), tab.value("Minutes it took")) == ("02:15", "45")
  expect tab.texts(css(".draft, .start h2")) == ["Start work at 09:00", "02:15–03:00"]

  tab.type("Woken by", "Disk full")
  tab.click("Log it")
  expect tab.texts(css(".when")) == ["02:15–03:00 · 45m"] and tab.count(css(".draft")) == 0
}

test "a drag that the browser takes over leaves the form as it was" {
  tab = open_with(team())
  tab.type("Woken at", "1:00")
  tab.type("Minutes it took", "10")
  tab.finger_down(css(".picker"), x_at(tab, 6.0), 20.0)
  tab.finger_move(css(".picker"), x_at(tab, 7.0), 20.0)
  expect tab.texts(css(".draft")) == ["04:30–05:30"]
  tab.cancel_touch()
  expect tab.texts(css(".draft")) == ["01:00–01:10"] and tab.value("Woken at") == "1:00"
}

// The incident stretches the timeline from 22:30 to 14:00.
test "a drag after the next noon is refused, and isn't put on the day before" {
  tab = open_with(team([("2027-02-27", woken("06:00", 480))]), "/?night=2027-02-27")
  width = tab.bounding_box(css(".picker")).width
  tab.point_at(css(".picker"), width * 14.5 / 15.5, 20.0)
  tab.pointer_down()
  tab.point_at(css(".picker"), width * 15.0 / 15.5, 20.0)
  expect tab.texts(css(".draft")) == ["13:00–13:30"]
  tab.pointer_up()
  expect tab.value("Woken at") == ""
  expect tab.is_visible("That's after noon, so it belongs to the next night.")
}
