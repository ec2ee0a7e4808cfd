import test_tabs { BrowserTab, css, open_tab, role, wait }
import ../pages { figures, log, save_from_another_tab, stored }
import ../rules/fixtures { team }

with test_tabs

fn open_setup() -> BrowserTab {
  tab = open_tab("/")
  tab.click("Start your own diary")
  tab
}

test "a new diary has none of the sample, and last night is ready to log" {
  tab = open_setup()
  tab.type("Add people", "Ana, Ben, ana")
  tab.press("enter")
  tab.type("Add people", "Cy")
  tab.click("Start the diary")
  tab.reload()
  expect not tab.is_visible("Start your own diary")
  expect tab.texts(css(".cover b, .start h2")) == ["Ana", "Start work at 09:00"]
  log(tab, "05:00", "45", "Disk full")
  expect tab.texts(css(".start h2")) == ["Start work at 10:00"]

  // Cy was typed but never added, and still gets the third week.
  tab.visit("/?night=2027-03-14")
  expect tab.texts(css(".cover b")) == ["Cy"]
}

test "README.md's first night works as shown, in the morning, the evening or just after midnight" {
  (since_nine, is_evening) = each((0h, false), (12h, true), (15h + 10m, false))
  tab = open_tab("/")
  wait(since_nine)
  tab.click("Start your own diary")
  tab.type("Add people", "Ana, Ben, Cy")
  tab.click("Start the diary")
  if is_evening { tab.click("Previous night") }
  expect tab.texts(css("h1, .cover b")) == ["Last night", "Ana"]
  log(tab, "23:30", "30", "Disk full")
  expect figures(tab) == ["Start work at 10:15", "6h 45m", "1h 15m", "1h 15m"]
}

test "the form shows when each turn begins, as people are moved and removed" {
  tab = open_setup()
  tab.type("Add people", "Ana, Ben, Cy")
  tab.click("Add")
  tab.type("Nights in a turn", "3")
  tab.click("Remove Ben")
  tab.drag(css(".person", text: "Cy"), css(".person", text: "Ana"))
  expect tab.texts(css(".person, .first-turn"))
    == ["Cy", "from Sun, Feb 28", "Ana", "from Wed, Mar 3"]
}

test "a diary isn't started without people, a turn length and a sensible date" {
  tab = open_setup()
  tab.click("Start the diary")
  expect tab.texts(role(:alert)) == ["Add at least one person."]
  tab.type("Add people", "Ana")
  for (nights, from) in [("0", "2027-02-01"), ("", "2027-02-01"), ("7", "0027-02-01")] {
    tab.type("Nights in a turn", nights)
    tab.type("First turn begins", from)
    tab.click("Start the diary")
    expect tab.is_visible("Start the diary")
  }
}

test "an Undo that's left over from the sample adds nothing to the new diary" {
  tab = open_tab("/")
  tab.click("Remove Billing export stalls at 02:10")
  tab.click("Start your own diary")
  tab.type("Add people", "Ana")
  tab.click("Start the diary")
  tab.click("Undo")
  expect tab.is_visible("Nothing is logged, so this counts as a quiet night.")
}

test "an Undo adds nothing to a diary that this tab only found as it removed the entry" {
  tab = open_tab("/")
  save_from_another_tab(tab, team(), is_heard: false)
  tab.click("Remove Billing export stalls at 02:10")
  tab.click("Undo")
  expect stored(tab) == team()
}

test "a diary that another tab has just started isn't overwritten" {
  tab = open_setup()
  tab.type("Add people", "Zoe")
  save_from_another_tab(tab, team(), is_heard: false)
  tab.click("Start the diary")
  expect tab.texts(css(".cover b")) == ["Cy"]
  expect tab.is_visible("Another tab has just started a diary, so this one wasn't saved.")
}

test "an edit that was begun on the sample can't be saved in a diary that another tab starts" {
  tab = open_tab("/")
  tab.click("Edit Billing export stalls at 02:10")
  expect tab.is_visible("Edit the interruption")
  save_from_another_tab(tab, team())
  expect not tab.is_visible("Edit the interruption")
  expect tab.is_visible("Nothing is logged, so this counts as a quiet night.")
}
