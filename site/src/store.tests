import test_tabs { BrowserTab, css, open_tab, role, wait }
import ./pages {
  balances, begin_entry, begin_record, has_notice, last_night, log, open_file, open_with,
  save_from_another_tab, store_text, stored, table_rows,
}
import ./rules/diary { earliest_date }
import ./rules/fixtures { date, team, woken }
import ./rules/policy { standard }

with test_tabs

// Each thing that someone can do to the diary, and the screen where it's done.
table Kind      | address: Str {
  log           | "/"
  correct       | "/"
  remove        | "/"
  undo          | "/"
  swap          | "/"
  policy        | "/policy"
  rota          | "/team"
  first_night   | "/team"
  rename_person | "/team"
  rename_cause  | "/causes"
  merge         | "/team"
  replace       | "/team"
  time_off      | "/time-off"
}

// An Undo leaves the diary as it was, and Replace is meant to discard it.
const single_changes = Kind.all.filter(kind => kind is not :undo | :replace)

// Gets as far as the button that would save the change, which it returns.
fn begin(kind: Kind, tab: BrowserTab) -> Text {
  match kind {
    :log => {
      begin_entry(tab, "01:00", "5", "Flap")
      "Log it"
    }
    :correct => {
      tab.click("Edit Disk full at 05:00")
      tab.type(css("#edit-length"), "10")
      "Save"
    }
    :remove => "Remove Disk full at 05:00"
    :undo => {
      tab.click("Remove Disk full at 05:00")
      "Undo"
    }
    :swap => {
      tab.click("Swap")
      "Save the swap"
    }
    :policy => {
      tab.type("Share of lost rest", "500")
      tab.texts(css(".scope button"))[0]
    }
    :rota => {
      tab.click("Change the rota")
      "Save the rota"
    }
    :first_night => {
      tab.click("Move the first night")
      tab.type("New first night", "2027-02-18")
      "Move it"
    }
    :rename_person | :rename_cause => {
      tab.click(if kind == :rename_person { "Rename Ben" } else { "Rename Disk full" })
      tab.type("New name", "Renamed")
      "Save"
    }
    :merge | :replace => {
      open_file(tab, json.encode(last_night([woken("01:00", 5, "Flap")])))
      if kind == :merge { "Merge into mine" } else { "Replace mine" }
    }
    :time_off => {
      begin_record(tab, "Ben", "2027-03-01", "1h")
      "Save"
    }
  }
}

fn make(kind: Kind, tab: BrowserTab) { tab.click(begin(kind, tab)) }

test "no change loses an entry that another tab has saved, but this one hasn't yet heard of" {
  set_time_limit(120s)
  kind = each(single_changes)
  var mine = last_night([woken("05:00", 45)])
  tab = open_with(mine, kind.address)
  (night, unheard) = (date("2027-02-20"), woken("03:00", 5, "From the other tab"))
  mine.add(night, unheard)
  save_from_another_tab(tab, mine, is_heard: false)

  make(kind, tab)
  after = stored(tab)
  expect after != mine and after.interruptions_on(night) == [unheard]
}

fn times_shown(tab: BrowserTab) -> List<Text> { tab.texts(css(".when")).map(it => it[..5]) }

test "the notice shows for each change that isn't saved, and they all go with the next save" {
  tab = open_with(team())
  tab.set_storage_full(true)
  log(tab, "02:00", "100", "Disk full")
  expect has_notice(tab) and tab.count(css(".unsaved button")) == 0
  log(tab, "05:00", "10", "Disk full")
  expect has_notice(tab)

  tab.click("Policy")
  tab.click("Save for every night")
  expect has_notice(tab) and not tab.is_visible("The policy is saved.")

  tab.set_storage_full(false)
  tab.click("Night")
  log(tab, "06:00", "5", "Disk full")
  expect not has_notice(tab)
  tab.reload()
  expect times_shown(tab) == ["02:00", "05:00", "06:00"]
  tab.click("Policy")
  expect tab.is_visible("Your team's terms, for every night.")
}

// Goes by links, since a visit would lose what isn't saved.
fn expect_three_entries(tab: BrowserTab) {
  tab.click("Night")
  expect times_shown(tab) == ["02:00", "05:00"] and tab.texts(css(".figures dd"))[2] == "2h 30m"
  tab.click("Previous night")
  expect times_shown(tab) == ["03:00"] and tab.texts(css(".figures dd"))[2] == "30m"
  tab.click("Time off")
  expect table_rows(tab)[2] == "Cy | 3h | 0m | 0m | 3h | 0m | Nothing"
  expect not has_notice(tab) and tab.count(css(".toast")) == 0
}

test "a tab that couldn't save takes in another tab's entry, and then saves its own" {
  first = open_with(team())
  second = open_tab("/?night=2027-02-27")
  first.set_storage_full(true)
  log(first, "02:00", "100", "Disk full")
  first.set_storage_full(false)
  log(second, "03:00", "10", "Disk full")
  log(first, "05:00", "10", "Disk full")
  for tab in [first, second] {
    expect_three_entries(tab)
    tab.reload()
    expect_three_entries(tab)
  }
}

fn go_to_screen_for(kind: Kind, tab: BrowserTab) { tab.click(css("nav a[href='{kind.address}']")) }

test "any change is either saved or has the notice in the window, whatever came before it" {
  set_time_limit(240s)
  (kind, is_full) = (each(single_changes), each(false, true))
  before = last_night([woken("05:00", 45)])
  tab = open_with(before)
  tab.resize(390, 500)
  tab.set_storage_full(true)
  log(tab, "00:30", "5", "Earlier")

  tab.set_storage_full(is_full)
  go_to_screen_for(kind, tab)
  make(kind, tab)
  expect (stored(tab) == before) == is_full and has_notice(tab) == is_full
  if is_full {
    box = tab.bounding_box(role(:alert))
    expect 0.0 <= box.y and box.y + box.height <= 500.0
  }
}

// The ids of new entries and records are random.
fn without_ids(kept: Diary) -> Diary {
  var plain = copy kept
  for _, edit logged in plain.log { logged = logged.map(it => Interruption { ..it, id: "" }) }
  Diary { ..plain, time_off: plain.time_off.map(it => TimeOff { ..it, id: "" }) }
}

fn saved_after(kind: Kind, is_full: Bool, is_heard: Bool) -> Diary {
  tab = open_with(last_night([woken("05:00", 45)]), kind.address)
  tab.set_storage_full(is_full)
  make(kind, tab)
  tab.set_storage_full(false)

  var other = stored(tab)
  other.add(date("2027-02-20"), woken("03:00", 5, "From the other tab"))
  save_from_another_tab(tab, other, is_heard: is_heard)
  expect has_notice(tab) == is_full
  tab.click("Night")
  log(tab, "06:00", "5", "Later")
  expect not has_notice(tab)
  without_ids(stored(tab))
}

test "any unsaved change ends up as if it had been saved, beside another tab's entry" {
  set_time_limit(240s)
  (kind, is_heard) = (each(single_changes), each(true, false))
  expect saved_after(kind, true, is_heard) == saved_after(kind, false, is_heard)
}

test "an unsaved change that clashes with another tab's is dropped, and the page names it" {
  logged = woken("05:00", 45)
  tab = open_with(last_night([logged]))
  tab.set_storage_full(true)
  make(:correct, tab)
  tab.set_storage_full(false)

  other = last_night([Interruption { ..logged, minutes: 90 }])
  save_from_another_tab(tab, other)
  wait(1h)
  expect tab.is_visible(
    "1 unsaved change was dropped, to keep what another tab saved: Disk full at 05:00 on the night of Feb 28, 2027."
  )
  expect tab.texts(css(".when")) == ["05:00–06:30 · 1h 30m"] and not has_notice(tab)

  // With nothing left to save, it still follows the other tab, and still saves.
  save_from_another_tab(tab, last_night([woken("01:00", 5)]))
  expect times_shown(tab) == ["01:00"]
  log(tab, "06:00", "5", "Flap")
  tab.reload()
  expect times_shown(tab) == ["01:00", "06:00"]
}

test "another tab's erasing drops every unsaved change, and the message names the first five" {
  set_time_limit(120s)
  first = open_with(team())
  second = open_tab("/team")
  first.set_storage_full(true)
  for hour in 1..=6 { log(first, "0{hour}:00", "5", "Disk full") }
  first.set_storage_full(false)
  second.click("Erase this diary")
  second.click("Erase it")

  expect first.is_visible("Start your own diary") and not has_notice(first)
  named = [1, 2, 3, 4, 5].map(hour => "Disk full at 0{hour}:00 on the night of Feb 28, 2027")
  expect first.is_visible(
    "6 unsaved changes were dropped, to keep what another tab saved: {named.join("; ")}; and 1 more."
  )
}

fn swap_to(tab: BrowserTab, person: Str) {
  tab.click("Swap")
  tab.type("Covered by", person)
  tab.click("Save the swap")
}

test "an unsaved swap loses to another tab's, and an unsaved entry on that night is kept" {
  first = open_with(team())
  second = open_tab("/")
  first.set_storage_full(true)
  swap_to(first, "Ben")
  log(first, "02:00", "100", "Disk full")
  first.set_storage_full(false)
  swap_to(second, "Ana")

  expect first.is_visible(
    "1 unsaved change was dropped, to keep what another tab saved: giving Sun, Feb 28 to Ben."
  )
  expect first.texts(css(".cover b")) == ["Ana"] and times_shown(first) == ["02:00"]
  expect has_notice(first)
  log(first, "05:00", "10", "Disk full")
  expect not has_notice(first) and balances(first) == ["2h 30m", "0m", "0m"]
}

test "a download has the unsaved changes, so merging it brings them back after a reload" {
  tab = open_with(team())
  tab.set_storage_full(true)
  log(tab, "02:00", "100", "Disk full")
  tab.click("Team")
  tab.click("Download the diary")
  file = tab.downloads()[0].text()
  tab.reload()
  tab.click("Night")
  expect tab.is_visible("Nothing is logged, so this counts as a quiet night.")

  tab.set_storage_full(false)
  tab.click("Team")
  open_file(tab, file)
  tab.click("Merge into mine")
  expect tab.is_visible("Added 1 interruption.") and balances(tab) == ["0m", "0m", "2h"]
}

test "a tab with an unsaved change saves its whole diary, even if storage was cleared for room" {
  tab = open_with(last_night([woken("01:00", 5)]))
  tab.set_storage_full(true)
  log(tab, "02:00", "5", "Flap")
  tab.set_storage_full(false)
  store_text(tab, none)
  log(tab, "03:00", "5", "Flap")
  tab.reload()
  expect times_shown(tab) == ["01:00", "02:00", "03:00"]
}

type Tab = first | second
type Try { by: Tab, is_full: Bool }
type Tries = List<Try> where it.size <= 7

// Each try removes an entry, since logging one needs Chromium, which is too slow for so many runs.
test "two tabs show what's saved and their own unsaved changes, however their saves fail" (
  tries: Tries,
) {
  set_time_limit(240s)
  var in_storage = List.filled_by(tries.size, hour => "0{hour}:00")
  var unsaved = [List<Text>(), List<Text>()]
  tabs = [open_with(last_night(in_storage.map(at => woken(at, 5)))), open_tab("/")]
  for hour, it in tries {
    (by, at) = (Int(it.by), "0{hour}:00")
    wait(11s)
    tabs[by].set_storage_full(it.is_full)
    tabs[by].click("Remove Disk full at {at}")
    tabs[by].set_storage_full(false)
    unsaved[by].push(at)
    if not it.is_full {
      in_storage.retain(kept => not unsaved[by].has(kept))
      unsaved[by].clear()
    }

    expect stored(tabs[by]).count_interruptions() == in_storage.size
    for i, tab in tabs {
      expect times_shown(tab) == in_storage.filter(kept => not unsaved[i].has(kept))
      expect has_notice(tab) == not unsaved[i].is_empty()
    }
  }
}

fn toasts_after(kind: Kind, is_full: Bool) -> List<Text> {
  tab = open_with(last_night([woken("05:00", 45)]), kind.address)
  tab.set_storage_full(is_full)
  make(kind, tab)
  expect has_notice(tab) == is_full
  tab.texts(css(".toast")).map(text => text.replace(" ×", ""))
}

test "no change is announced as made unless it was saved" {
  set_time_limit(240s)
  kind = each(single_changes)
  announced: List<Text> = match kind {
    :log | :correct | :rename_person | :rename_cause => []
    :undo | :replace => panic("these aren't single changes")
    :remove => ["Removed Disk full at 05:00. Undo"]
    :swap => ["Ana has Sun, Feb 28."]
    :policy => ["The policy is saved."]
    :rota => ["The new rota begins on Mar 1, 2027."]
    :first_night => ["The rota now covers no night before Feb 18, 2027."]
    :merge => ["Added 1 interruption."]
    :time_off => ["Ben has 1h off on Mar 1, 2027."]
  }

  unsaved: List<Text> = if kind == :remove {
    ["Removing Disk full at 05:00 couldn't be saved. Undo"]
  } else {
    []
  }

  is_full = each(false, true)
  expect toasts_after(kind, is_full) == if is_full { unsaved } else { announced }
}

test "nothing that was begun on the sample can be finished on a diary that takes its place" {
  set_time_limit(240s)

  // Logging and removing have no dialog to leave open, and nothing can be merged into the sample.
  kind = each(Kind.all.filter(it => it is not :log | :remove | :merge))
  var real = last_night([woken("04:00", 10)])
  real.set_policy(earliest_date, standard)
  made_up = Diary { ..real, log: last_night([woken("05:00", 45)]).log, is_sample: true }
  tab = open_with(made_up, kind.address)
  button = begin(kind, tab)
  expect tab.is_visible(button)

  save_from_another_tab(tab, real)
  if tab.is_visible(button) { tab.click(button) }
  after = stored(tab)
  expect Diary { ..after, policies: real.policies } == real
  expect after.policy_on(date("2027-03-01")) == standard
}

test "a saved diary that can't be read is reported, and can be downloaded" {
  tab = open_tab("/")
  store_text(tab, "\{damaged")
  tab.reload()
  tab.click("Download what was saved")
  expect tab.downloads()[0].text() == "\{damaged"
}
