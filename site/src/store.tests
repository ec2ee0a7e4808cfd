import test_tabs { BrowserTab, css, open_tab, role, wait }
import ./pages {
  begin_record, last_night, log, open_file, open_with, save_from_another_tab, store_text, stored,
  table_rows,
}
import ./rules/diary { earliest_date }
import ./rules/fixtures { date, team, woken }
import ./rules/policy { standard }

with test_tabs

const notice = "Your changes couldn't be saved on this device."

type Kind =
  | log
  | remove
  | swap
  | policy
  | rota
  | first_night
  | rename_person
  | rename_cause
  | merge
  | time_off

fn address_for(change: Kind) -> Text {
  match change {
    :log | :remove | :swap => "/"
    :policy => "/policy"
    :rota | :first_night | :rename_person | :merge => "/team"
    :rename_cause => "/causes"
    :time_off => "/time-off"
  }
}

fn make(change: Kind, tab: BrowserTab) {
  match change {
    :log => log(tab, "01:00", "5", "Flap")
    :remove => tab.click("Remove Disk full at 05:00")
    :swap => {
      tab.click("Swap")
      tab.click("Save the swap")
    }
    :policy => tab.click("Save for every night")
    :rota => {
      tab.click("Change the rota")
      tab.click("Save the rota")
    }
    :first_night | :time_off => tab.click(begin(change, tab))
    :rename_person => rename(tab, "Ben")
    :rename_cause => rename(tab, "Disk full")
    :merge => {
      open_file(tab, json.encode(last_night([woken("01:00", 5, "Flap")])))
      tab.click("Merge into mine")
    }
  }
}

fn rename(tab: BrowserTab, name: Str) {
  tab.click("Rename {name}")
  tab.type("New name", "Renamed")
  tab.click("Save")
}

test "no change loses an entry that another tab has saved, but this one hasn't yet heard of" {
  set_time_limit(120s)
  change = each(Kind.all)
  var mine = last_night([woken("05:00", 45)])
  tab = open_with(mine, address_for(change))
  (night, unheard) = (date("2027-02-20"), woken("03:00", 5, "From the other tab"))
  mine.add(night, unheard)
  save_from_another_tab(tab, mine, is_heard: false)

  make(change, tab)
  after = stored(tab)
  expect after != mine and after.interruptions_on(night) == [unheard]
}

fn has_notice(tab: BrowserTab) -> Bool { tab.has_text(css("body"), notice) }

fn dismiss_notice(tab: BrowserTab) {
  if tab.is_visible("Dismiss") { tab.click("Dismiss") }
}

fn times_shown(tab: BrowserTab) -> List<Text> { tab.texts(css(".when")).map(it => it[..5]) }

test "the notice shows for each change that isn't saved, and they all go with the next save" {
  tab = open_with(team())
  tab.set_storage_full(true)
  log(tab, "02:00", "100", "Disk full")
  dismiss_notice(tab)
  log(tab, "05:00", "10", "Disk full")
  expect has_notice(tab)

  dismiss_notice(tab)
  tab.click("Policy")
  tab.click("Save for every night")
  expect has_notice(tab) and not tab.is_visible("The policy is saved.")

  tab.set_storage_full(false)
  tab.click("Night")
  log(tab, "06:00", "5", "Disk full")
  expect not has_notice(tab)
  tab.reload()
  expect times_shown(tab) == ["02:00", "05:00", "06:00"]
  tab.click("Policy")
  expect tab.is_visible("Your team's terms, for every night.")
}

// Goes by links, since a visit would lose what isn't saved.
fn expect_three_entries(tab: BrowserTab) {
  tab.click("Night")
  expect times_shown(tab) == ["02:00", "05:00"] and tab.texts(css(".figures dd"))[2] == "2h 30m"
  tab.click("Previous night")
  expect times_shown(tab) == ["03:00"] and tab.texts(css(".figures dd"))[2] == "30m"
  tab.click("Time off")
  expect table_rows(tab)[2] == "Cy | 3h | 0m | 0m | 3h | 0m | Nothing"
  expect not has_notice(tab) and tab.count(css(".toast")) == 0
}

test "a tab that couldn't save takes in another tab's entry, and then saves its own" {
  first = open_with(team())
  second = open_tab("/?night=2027-02-27")
  first.set_storage_full(true)
  log(first, "02:00", "100", "Disk full")
  first.set_storage_full(false)
  log(second, "03:00", "10", "Disk full")
  log(first, "05:00", "10", "Disk full")
  for tab in [first, second] {
    expect_three_entries(tab)
    tab.reload()
    expect_three_entries(tab)
  }
}

fn go_to_screen_for(change: Kind, tab: BrowserTab) {
  tab.click(css("nav a[href='{address_for(change)}']"))
}

test "any change is either saved or has the notice in the window, whatever came before it" {
  set_time_limit(240s)
  (change, is_full) = (each(Kind.all), each(false, true))
  before = last_night([woken("05:00", 45)])
  tab = open_with(before)
  tab.resize(390, 500)
  tab.set_storage_full(true)
  log(tab, "00:30", "5", "Earlier")
  dismiss_notice(tab)

  tab.set_storage_full(is_full)
  go_to_screen_for(change, tab)
  make(change, tab)
  expect (stored(tab) == before) == is_full and has_notice(tab) == is_full
  if is_full {
    box = tab.bounding_box(role(:alert))
    expect 0.0 <= box.y and box.y + box.height <= 500.0
  }
}

// The ids of new entries and records are random.
fn without_ids(kept: Diary) -> Diary {
  var plain = copy kept
  for _, edit logged in plain.log { logged = logged.map(it => Interruption { ..it, id: "" }) }
  Diary { ..plain, time_off: plain.time_off.map(it => TimeOff { ..it, id: "" }) }
}

fn saved_after(change: Kind, is_full: Bool, is_heard: Bool) -> Diary {
  tab = open_with(last_night([woken("05:00", 45)]), address_for(change))
  tab.set_storage_full(is_full)
  make(change, tab)
  tab.set_storage_full(false)

  var other = stored(tab)
  other.add(date("2027-02-20"), woken("03:00", 5, "From the other tab"))
  save_from_another_tab(tab, other, is_heard: is_heard)
  expect has_notice(tab) == is_full
  tab.click("Night")
  log(tab, "06:00", "5", "Later")
  expect not has_notice(tab)
  without_ids(stored(tab))
}

test "any unsaved change ends up as if it had been saved, beside another tab's entry" {
  set_time_limit(240s)
  (change, is_heard) = (each(Kind.all), each(true, false))
  expect saved_after(change, true, is_heard) == saved_after(change, false, is_heard)
}

test "an unsaved change that clashes with another tab's is dropped, and the page names it" {
  logged = woken("05:00", 45)
  tab = open_with(last_night([logged]))
  tab.set_storage_full(true)
  tab.click("Edit Disk full at 05:00")
  tab.type(css("#edit-length"), "10")
  tab.click("Save")
  tab.set_storage_full(false)

  other = last_night([Interruption { ..logged, minutes: 90 }])
  save_from_another_tab(tab, other)
  wait(1h)
  expect tab.is_visible(
    "1 unsaved change was dropped, to keep what another tab saved: Disk full at 05:00 on the night of Feb 28, 2027."
  )
  expect tab.texts(css(".when")) == ["05:00–06:30 · 1h 30m"] and not has_notice(tab)

  // With nothing left to save, it still follows the other tab, and still saves.
  save_from_another_tab(tab, last_night([woken("01:00", 5)]))
  expect times_shown(tab) == ["01:00"]
  log(tab, "06:00", "5", "Flap")
  tab.reload()
  expect times_shown(tab) == ["01:00", "06:00"]
}

test "a tab with an unsaved change saves its whole diary, even if storage was cleared for room" {
  tab = open_with(last_night([woken("01:00", 5)]))
  tab.set_storage_full(true)
  log(tab, "02:00", "5", "Flap")
  tab.set_storage_full(false)
  store_text(tab, none)
  log(tab, "03:00", "5", "Flap")
  tab.reload()
  expect times_shown(tab) == ["01:00", "02:00", "03:00"]
}

type Tab = first | second
type Try { by: Tab, is_full: Bool }
type Tries = List<Try> where it.size <= 7

// Each try removes an entry, since logging one needs Chromium, which is too slow for so many runs.
test "two tabs show what's saved and their own unsaved changes, however their saves fail" (
  tries: Tries,
) {
  set_time_limit(240s)
  var in_storage = List.filled_by(tries.size, hour => "0{hour}:00")
  var unsaved = [List<Text>(), List<Text>()]
  tabs = [open_with(last_night(in_storage.map(at => woken(at, 5)))), open_tab("/")]
  for hour, it in tries {
    (by, at) = (Int(it.by), "0{hour}:00")
    wait(11s)
    tabs[by].set_storage_full(it.is_full)
    tabs[by].click("Remove Disk full at {at}")
    tabs[by].set_storage_full(false)
    unsaved[by].push(at)
    if not it.is_full {
      in_storage.retain(kept => not unsaved[by].has(kept))
      unsaved[by].clear()
    }

    expect stored(tabs[by]).count_interruptions() == in_storage.size
    for i, tab in tabs {
      expect times_shown(tab) == in_storage.filter(kept => not unsaved[i].has(kept))
      expect has_notice(tab) == not unsaved[i].is_empty()
    }
  }
}

fn toasts_after(change: Kind, is_full: Bool) -> List<Text> {
  tab = open_with(last_night([woken("05:00", 45)]), address_for(change))
  tab.set_storage_full(is_full)
  make(change, tab)
  expect has_notice(tab) == is_full
  tab.texts(css(".toast")).map(text => text.replace(" ×", ""))
}

test "no change is announced as made unless it was saved" {
  set_time_limit(240s)
  change = each(Kind.all)
  announced: List<Text> = match change {
    :log | :rename_person | :rename_cause => []
    :remove => ["Removed Disk full at 05:00. Undo"]
    :swap => ["Ana has Sun, Feb 28."]
    :policy => ["The policy is saved."]
    :rota => ["The new rota begins on Mar 1, 2027."]
    :first_night => ["The rota now covers no night before Feb 18, 2027."]
    :merge => ["Added 1 interruption."]
    :time_off => ["Ben has 1h off on Mar 1, 2027."]
  }

  unsaved: List<Text> = if change == :remove {
    ["Removing Disk full at 05:00 couldn't be saved. Undo"]
  } else {
    []
  }

  is_full = each(false, true)
  expect toasts_after(change, is_full) == if is_full { unsaved } else { announced }
}

// Gets as far as the button that would save the change, which it returns.
fn begin(change: Kind, tab: BrowserTab) -> Text {
  match change {
    :log => {
      tab.click("Edit Disk full at 05:00")
      "Save"
    }
    :remove => {
      tab.click("Remove Disk full at 05:00")
      "Undo"
    }
    :swap => {
      tab.click("Swap")
      "Save the swap"
    }
    :policy => {
      tab.type("Share of lost rest", "500")
      "Save from this night on"
    }
    :rota => {
      tab.click("Change the rota")
      "Save the rota"
    }
    :first_night => {
      tab.click("Move the first night")
      tab.type("New first night", "2027-02-18")
      "Move it"
    }
    :rename_person | :rename_cause => {
      tab.click(if change == :rename_person { "Rename Ben" } else { "Rename Disk full" })
      tab.type("New name", "Renamed")
      "Save"
    }
    :merge => {
      open_file(tab, json.encode(last_night([])))
      "Replace mine"
    }
    :time_off => {
      begin_record(tab, "Ben", "2027-03-01", "1h")
      "Save"
    }
  }
}

test "nothing that was begun on the sample can be finished on a diary that takes its place" {
  set_time_limit(240s)
  change = each(Kind.all)
  var real = last_night([woken("04:00", 10)])
  real.set_policy(earliest_date, standard)
  made_up = Diary { ..real, log: last_night([woken("05:00", 45)]).log, is_sample: true }
  tab = open_with(made_up, address_for(change))
  button = begin(change, tab)
  expect tab.is_visible(button)

  save_from_another_tab(tab, real)
  if tab.is_visible(button) { tab.click(button) }
  after = stored(tab)
  expect Diary { ..after, policies: real.policies } == real
  expect after.policy_on(date("2027-03-01")) == standard
}
