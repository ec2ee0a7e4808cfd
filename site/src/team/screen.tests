import test_tabs { css, wait }
import ../pages { open_with, save_from_another_tab, stored, table_rows }
import ../rules/diary { Diary }
import ../rules/fixtures { date, team, woken }

with test_tabs

test "the next turns begin at the next handover, and saving them changes no night" {
  tab = open_with(team(), "/team")
  wait(24h)
  turns: List<Text> = [
    "Ben",
    "Wed, Mar 3 to Thu, Mar 4",
    "Cy",
    "Fri, Mar 5 to Sat, Mar 6",
    "Ana",
    "Sun, Mar 7 to Mon, Mar 8",
  ]

  expect tab.texts(css(".turns :is(b, small)")) == turns
  tab.click("Change the rota")
  tab.click("Save the rota")
  expect tab.texts(css(".turns :is(b, small)")) == turns
}

test "someone who leaves the rota keeps the nights that they covered" {
  tab = open_with(team(), "/team")
  tab.click("Change the rota")
  tab.click("Remove Ana")
  tab.type("Add people", "Dee")
  expect tab.count(css(".alert")) == 0
  tab.type("First turn begins", "2027-02-24")
  expect tab.texts(css(".alert"))
    == ["This may change who is counted for 5 nights that have passed."]
  tab.click("Save the rota")
  tab.click("Burden")
  expect table_rows(tab) == [
    "Ana | 0% | 0 | 3 | 0 | 0m | 0m",
    "Ben | 0% | 0 | 4 | 0 | 0m | 0m",
    "Cy | 0% | 0 | 4 | 0 | 0m | 0m",
    "Dee | 0% | 0 | 1 | 0 | 0m | 0m",
  ]
}

test "a rota that would discard a later one says so first" {
  var diary = team()
  diary.set_rota(date("2027-05-01"), Rota { order: ["Dee", "Eve"], nights_each: 7 })
  tab = open_with(diary, "/team")
  expect tab.is_visible("Turns from May 1, 2027")
  tab.click("Change the rota")
  expect tab.count(css(".alert")) == 0
  tab.type("First turn begins", "2027-03-03")
  expect tab.texts(css(".alert")) == ["This discards the rota from May 1, 2027."]
}

test "a renamed person keeps their turns and their swaps, and can't take a rota mate's name" {
  var diary = team()
  diary.hand_over([date("2027-02-17")], "Ben")
  tab = open_with(diary, "/team")
  tab.click("Rename Ben")
  tab.type("New name", "cy")
  expect tab.is_disabled("Save")
  tab.press("enter")
  tab.type("New name", "Benji")
  tab.click("Save")
  tab.click("Burden")
  expect table_rows(tab) == [
    "Benji | 0% | 0 | 5 | 1 | 0m | 0m",
    "Ana | 0% | 0 | 3 | 0 | 0m | 0m",
    "Cy | 0% | 0 | 4 | 0 | 0m | 0m",
  ]
}

test "a renamed person keeps the nights that they had under an earlier rota" {
  var diary = team([("2027-02-19", woken("03:00", 5)), ("2027-02-25", woken("05:00", 45))])
  diary.set_rota(date("2027-02-25"), Rota { order: ["Ben", "Ana"], nights_each: 1 })
  tab = open_with(diary, "/team")
  tab.click("Rename Ben")
  tab.type("New name", "Benji")
  tab.click("Save")
  tab.click("Burden")
  expect table_rows(tab) == [
    "Benji | 25% | 1 | 4 | 0 | 20m | 1h 30m",
    "Ana | 0% | 0 | 6 | 0 | 0m | 0m",
    "Cy | 0% | 0 | 2 | 0 | 0m | 0m",
  ]
}

test "someone who is only in a swap can be merged with another, after a warning" {
  var diary = team()
  diary.set_rota(date("2027-02-17"), Rota { order: ["Ana", "Benji", "Cy"], nights_each: 2 })
  diary.hand_over([date("2027-02-17")], "Ben")
  tab = open_with(diary, "/burden")
  expect table_rows(tab) == [
    "Ben | 0% | 0 | 1 | 1 | 0m | 0m",
    "Ana | 0% | 0 | 3 | 0 | 0m | 0m",
    "Benji | 0% | 0 | 4 | 0 | 0m | 0m",
    "Cy | 0% | 0 | 4 | 0 | 0m | 0m",
  ]

  tab.click("Team")
  tab.click("Rename Ben")
  tab.type("New name", "benji")
  expect tab.texts(css(".alert")) == ["That one exists, so the two will be merged for good."]
  tab.click("Merge")
  tab.click("Rename Ana")
  tab.type("New name", "Cy")
  expect tab.texts(css(".alert"))
    == ["Someone else has that name. A rota has them both, so they can't be merged."]
  expect tab.is_disabled("Save")
  tab.click("Cancel")
  tab.click("Burden")
  expect table_rows(tab) == [
    "Benji | 0% | 0 | 5 | 1 | 0m | 0m",
    "Ana | 0% | 0 | 3 | 0 | 0m | 0m",
    "Cy | 0% | 0 | 4 | 0 | 0m | 0m",
  ]
}

// Ben and Cy have left, Dee has joined, and Eve has only taken a swap.
fn changed_team() -> Diary {
  var diary = team()
  diary.set_rota(date("2027-02-25"), Rota { order: ["Ana", "Dee"], nights_each: 1 })
  diary.hand_over([date("2027-02-17")], "Eve")
  diary
}

test "anyone can be renamed, and merged with anyone that they never shared a rota with" {
  set_time_limit(120s)
  tab = open_with(changed_team(), "/team")
  for (person, mergeable) in [
    ("Ana", "Eve"), ("Ben", "Dee Eve"), ("Cy", "Dee Eve"), ("Dee", "Ben Cy Eve"),
    ("Eve", "Ana Ben Cy Dee"),
  ] {
    tab.click("Rename {person}")
    for other in ["Ana", "Ben", "Cy", "Dee", "Eve"].filter(it => it != person) {
      tab.type("New name", other)
      expect if mergeable.contains(other) {
        not tab.is_disabled("Merge")
      } else {
        tab.is_disabled("Save")
      }
    }

    tab.click("Cancel")
  }
}

test "someone from an earlier rota can be merged with the one who took their place" {
  tab = open_with(changed_team(), "/team")
  expect tab.texts(css(".others b")) == ["Ben", "Cy", "Eve"]
  tab.click("Rename Ben")
  tab.type("New name", "Dee")
  tab.click("Merge")
  expect tab.texts(css(".others b")) == ["Cy", "Eve"]
  tab.click("Burden")
  expect table_rows(tab) == [
    "Eve | 0% | 0 | 1 | 1 | 0m | 0m",
    "Ana | 0% | 0 | 5 | 0 | 0m | 0m",
    "Dee | 0% | 0 | 4 | 0 | 0m | 0m",
    "Cy | 0% | 0 | 2 | 0 | 0m | 0m",
  ]
}

test "two people aren't merged if another tab has just put them on one rota" {
  var diary = changed_team()
  tab = open_with(diary, "/team")
  tab.click("Rename Eve")
  tab.type("New name", "Dee")
  diary.set_rota(date("2027-03-05"), Rota { order: ["Dee", "Eve"], nights_each: 1 })
  save_from_another_tab(tab, diary, is_heard: false)
  tab.click("Merge")
  expect tab.is_visible("A rota now has both Eve and Dee, so they can't be merged.")
  expect stored(tab) == diary
}
