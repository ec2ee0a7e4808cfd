// The diary as a file, to keep as a backup or to pass round the team.
import browser
import icons { Icon }
import json
import locale
import uploads
import widgets/dialog
import widgets/toasts
import ../local_time
import ../rules/diary { Diary }
import ../rules/diary_file { read_diary_file }
import ../rules/entry { Entry, Mistake }
import ../rules/merge/choices { Choices, Item }
import ../rules/merge/entries { EntryDifference }
import ../rules/merge/merge { MergePlan, differences }
import ../rules/merge/newcomers { newcomers_by_record, newcomers_by_swap }
import ../rules/merge/nights { disputes }
import ../rules/name { Name }
import ../store
import ../words { record_count }
import ./versions { Versions }

const most_disputes_listed = 5

pub view BackupCard() {
  var opened: Diary? = none
  var problem: Text? = none

  action open(file: File) {
    restart if running

    text = await Files.read_text(file)
    @opened = read_diary_file(text else "")
    @problem = if @opened is none {
      "That file isn't a diary from this page, so nothing has changed."
    } else {
      none
    }
  }

  <section class="card stack">
    <h2>"Backups and sharing"</h2>
    <p>
      "The diary is kept only in this browser. Download it as a backup, or to give a teammate the "
      "same rota and policy. When they send theirs back, open it here to add their nights."
    </p>
    <div class="row">
      <button on.click={download()}><Icon name={icons.download}/>"Download the diary"</button>
      <uploads.FileButton
        accept=".json,application/json"
        multiple={false}
        on.files={for file in value { open(file) }}
      >
        <Icon name={icons.folder_open}/>"Open a diary file"
      </uploads.FileButton>
    </div>
    if @problem is some(message) { <p class="danger" role="alert">{message}</p> }
    if not store.diary.is_sample {
      <div class="row">
        <button class="danger" on.click={await erase()}>"Erase this diary"</button>
      </div>
    }
  </section>
  if @opened is some(theirs) {
    <OpenedDialog theirs={theirs} on.close={@opened = none}/>
  }
}

fn download() {
  Files.download(File([json.encode(store.diary)], "broken-nights-{local_time.today}.json"))
}

fn erase() {
  detail = "Every night, swap and policy in this browser goes, and only a downloaded file can bring them back."
  if await dialog.confirm(
    "Erase this diary?",
    detail: detail,
    accept: "Erase it",
    is_destructive: true,
  ) {
    store.erase()
  }
}

view OpenedDialog(theirs: Diary, on.close) {
  // Made-up nights must never be mixed with real ones.
  live can_merge = not store.diary.is_sample and not theirs.is_sample
  live listed = differences(store.diary, theirs)
  live items = @listed.items()
  live mistakes = find_mistakes(@listed.entries)
  var asked_for = Choices {}

  // Another tab can change the list under the dialog, so only what's still on it and allowed
  // counts.
  live choices = Choices.of(@items, item => @asked_for.takes(item) and not @mistakes.has(item))

  fn merge() {
    if merge_and_announce(MergePlan { theirs, shown: @listed, choices: @choices }) { on.close() }
  }

  fn replace() {
    store.replace(theirs)
    on.close()
  }

  <dialog.AlertDialog class="opened" aria-label="Open this diary" on.close={on.close()}>
    <h2>"Open this diary"</h2>
    <div class="findings">
      <Contents theirs={theirs} can_merge={@can_merge}/>
      if @can_merge {
        <MergeWarnings theirs={theirs} choices={@choices}/>
        <Versions
          listed={@listed}
          mistakes={@mistakes}
          choices={@choices}
          on.choose={@asked_for.is_taken[value.0] = value.1}
        />
      }
    </div>
    if @can_merge and not @items.is_empty() {
      <AllAtOnce
        choices={@choices}
        total={@items.size}
        on.choose={@asked_for = Choices.of(@items, _ => value)}
      />
    }
    <footer class="row">
      <button on.click={on.close()}>"Cancel"</button>
      <button class="danger" on.click={replace()}>"Replace mine"</button>
      if @can_merge {
        <button class="primary" on.click={merge()}>"Merge into mine"</button>
      }
    </footer>
  </dialog.AlertDialog>
}

// Taking their version of an entry counts as editing mine, so it's ruled out if the Edit form
// couldn't read it.
fn find_mistakes(listed: [EntryDifference]) -> Map<Item, Mistake> {
  var mistakes = Map<Item, Mistake>()
  for it in listed {
    (clocks, next) = (store.night_on(it.date).clocks, store.sleep_after(it.date))
    _ = Entry.of(it.theirs).read(it.theirs.id, clocks, next, []) catch found {
      mistakes[it.item()] = found
    }
  }

  mistakes
}

view Contents(theirs: Diary, can_merge: Bool) {
  <p class="contents">
    "It has {theirs.count_interruptions().with_noun("interruption", "interruptions")} and "
    "{theirs.swaps.size.with_noun("swapped night", "swapped nights")}, for {theirs.people().join(", ")}."
    if not theirs.time_off.is_empty() { " It also has {record_count(theirs.time_off.size)}." }
  </p>
  <p class="muted">
    if can_merge {
      "Merging adds the interruptions, swaps and time off that yours lacks, even any that you removed, and keeps your rota and policy. "
    }
    "Replacing discards all that's here."
  </p>
}

// `on.choose` says whether theirs are to be taken.
view AllAtOnce(choices: Choices, total: Int, on.choose: Bool) {
  live nights = choices.count_nights_taken()

  <div class="row all-at-once">
    <button class="small" on.click={on.choose(false)}>"Keep all of mine"</button>
    <button class="small" on.click={on.choose(true)}>"Take all of theirs"</button>
    <small class="muted" role="status">
      "Taking theirs for {choices.count_taken()} of {total}"
    </small>
    // The list itself may be scrolled out of sight.
    if @nights > 0 {
      <small>"{@nights.with_noun("night", "nights")} will change hands."</small>
    }
  </div>
}

// Returns whether the merge went ahead.
fn merge_and_announce(plan: MergePlan) -> Bool {
  (entries, records) = (store.diary.count_interruptions(), store.diary.time_off.size)
  if not store.merge(plan) {
    toasts.show(
      "Another tab has just changed a night, an entry or a record, so nothing was merged. Check the list again.",
      kind: :warning,
    )
    return false
  }

  store.announce(
    summary(plan, store.diary.count_interruptions() - entries, store.diary.time_off.size - records)
  )
  true
}

fn summary(plan: MergePlan, entries_added: Int, records_added: Int) -> Text {
  nights = plan.choices.count_nights_taken()
  versions = plan.choices.count_taken() - nights
  var text = "Added {entries_added.with_noun("interruption", "interruptions")}"
  if not plan.theirs.time_off.is_empty() { text.add(" and {record_count(records_added)}") }
  if versions > 0 { text.add(", and took their version of {versions}") }
  if nights > 0 {
    text.add(". {nights.with_noun("night", "nights")} changed hands")
  }

  "{text}."
}

view MergeWarnings(theirs: Diary, choices: Choices) {
  live disputed = disputes(store.diary, theirs)
  live added = newcomers_by_swap(store.diary, theirs, choices)

  if not @disputed.is_empty() {
    <div class="alert warning">
      <div class="stack">
        <p>
          "The two diaries differ on who covered {@disputed.size.with_noun("night", "nights")}, and merging goes by yours. "
          "If the file is right, first change your rota or record a swap."
        </p>
        <ul>
          for it in @disputed[..min(most_disputes_listed, @disputed.size)] {
            <li>
              "{locale.date(it.date)}: {it.theirs} in the file, {it.mine else "nobody"} in yours"
            </li>
          }
          if @disputed.size > most_disputes_listed {
            <li>"and {@disputed.size - most_disputes_listed} more"</li>
          }
        </ul>
      </div>
    </div>
  }
  <Newcomers what="swaps" added={@added}/>
  <Newcomers what="time off" added={newcomers_by_record(store.diary, theirs.time_off, choices)}/>
}

view Newcomers(what: Str, added: List<Name>) {
  if not added.is_empty() {
    <div class="alert warning">
      <p>
        "Merging adds {what} for someone new: {added.join(", ")}. "
        "If your diary has them under another name, first rename them to match, or they'll count as two people."
      </p>
    </div>
  }
}

pub view UnreadableNotice() {
  <p class="alert danger" role="alert">
    "The diary that's saved in this browser can't be read, so this is the sample. Before you change anything: "
    <button
      class="link"
      on.click={Files.download(File([store.saved_text()], "broken-nights-unreadable.json"))}
    >
      "Download what was saved"
    </button>
  </p>
}
