import test_tabs { css, open_tab, role }
import ../pages {
  last_night, last_night_shown, open_file, open_with, save_from_another_tab, stored,
}
import ../rules/fixtures { off, team, woken }
import ../rules/history { History }
import ../rules/night { Interruption }
import ../rules/time_off { TimeOff }

with test_tabs

test "a downloaded diary opens in another browser, in place of the sample" {
  first = open_with(last_night([woken("05:00", 45)]), "/team")
  first.click("Download the diary")
  second = open_tab("/team", browser: "phone")
  open_file(second, first.downloads()[0].text())
  expect second.texts(css(".contents"))
    == ["It has 1 interruption and 0 swapped nights, for Ana, Ben, Cy."]
  expect not second.is_visible("Merge into mine")
  second.click("Replace mine")
  expect last_night_shown(second) == ["Cy", "Start work at 10:00", "Disk full"]
}

test "a file that isn't a diary, or breaks its limits, changes nothing" {
  diary = last_night([woken("05:00", 45)])
  tab = open_with(diary, "/team")
  for text in ["", "\{}", json.encode(diary).replace(":45", ":-45")] {
    open_file(tab, text)
    expect tab.texts(role(:alert))
      == ["That file isn't a diary from this page, so nothing has changed."]
  }

  expect last_night_shown(tab) == ["Cy", "Start work at 10:00", "Disk full"]
}

fn damaged_diaries() -> List<Diary> {
  (logged, taken) = (woken("05:00", 45), off("2027-02-25", 90))
  [
    last_night([logged, woken("03:00", 5), Interruption { ..woken("01:00", 5), id: logged.id }]),
    Diary { ..last_night([logged]), rotas: History {} },
    Diary { ..team(), time_off: [taken, TimeOff { ..off("2027-02-26", 30, "Ben"), id: taken.id }] },
  ]
}

test "a file with a repeated id on a night or among its records, or with no rota, is refused" {
  tab = open_with(team(), "/team")
  open_file(tab, json.encode(damaged_diaries()[each(0, 1, 2)]))
  expect tab.texts(role(:alert))
    == ["That file isn't a diary from this page, so nothing has changed."]
  expect not tab.is_visible("Replace mine")
}

test "a diary that was saved from such a file still opens" {
  tab = open_with(damaged_diaries()[each(0, 1, 2)], "/team")
  expect tab.is_visible("Erase this diary") and tab.count(role(:alert)) == 0
}

test "a file may have the same id on two nights" {
  tab = open_with(team(), "/team")
  open_file(
    tab,
    json.encode(team(["2027-02-20", "2027-02-21"].map(it => (it, woken("05:00", 45))))),
  )
  expect tab.is_visible("Replace mine")
}

test "erasing asks first, and brings the sample back" {
  tab = open_with(last_night([]), "/team")
  tab.click("Erase this diary")
  tab.click("Cancel")
  expect not tab.is_visible("Start your own diary")
  tab.click("Erase this diary")
  tab.click("Erase it")
  expect tab.is_visible("Start your own diary")
}

test "a yes to erasing still counts if another tab has erased the diary since the question" {
  tab = open_with(last_night([]), "/team")
  tab.click("Erase this diary")
  save_from_another_tab(tab, Diary { ..team(), is_sample: true })
  tab.click("Erase it")
  expect stored(tab).is_sample and stored(tab).people().has("Priya")
}
