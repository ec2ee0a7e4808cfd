// The diary as a file, to keep as a backup or to pass round the team.
import browser
import icons { Icon }
import json
import locale
import time { Date }
import uploads
import widgets/dialog
import widgets/toasts
import ../local_time
import ../rules/diary { Diary }
import ../rules/diary_file { read_diary_file }
import ../rules/merge/entries { Chosen, entry_differences }
import ../rules/merge/merge { MergePlan }
import ../rules/merge/newcomers { newcomers_by_record, newcomers_by_swap }
import ../rules/merge/nights { disputes, handovers }
import ../rules/merge/records { record_differences }
import ../rules/name { Name }
import ../store
import ../words { record_count }
import ./versions { Differences, Handovers, RecordDifferences, find_mistake }

const most_disputes_listed = 5

pub view BackupCard() {
  var opened: Diary? = none
  var problem: Text? = none

  action open(file: File) {
    restart if running

    text = await Files.read_text(file)
    @opened = read_diary_file(text else "")
    @problem = if @opened is none {
      "That file isn't a diary from this page, so nothing has changed."
    } else {
      none
    }
  }

  <section class="card stack">
    <h2>"Backups and sharing"</h2>
    <p>
      "The diary is kept only in this browser. Download it as a backup, or to give a teammate the "
      "same rota and policy. When they send theirs back, open it here to add their nights."
    </p>
    <div class="row">
      <button on.click={download()}><Icon name={icons.download}/>"Download the diary"</button>
      <uploads.FileButton
        accept=".json,application/json"
        multiple={false}
        on.files={for file in value { open(file) }}
      >
        <Icon name={icons.folder_open}/>"Open a diary file"
      </uploads.FileButton>
    </div>
    if @problem is some(message) { <p class="danger" role="alert">{message}</p> }
    if not store.diary.is_sample {
      <div class="row">
        <button class="danger" on.click={await erase()}>"Erase this diary"</button>
      </div>
    }
  </section>
  if @opened is some(theirs) {
    <OpenedDialog theirs={theirs} on.close={@opened = none}/>
  }
}

fn download() {
  Files.download(File([json.encode(store.diary)], "broken-nights-{local_time.today}.json"))
}

fn erase() {
  detail = "Every night, swap and policy in this browser goes, and only a downloaded file can bring them back."
  if await dialog.confirm(
    "Erase this diary?",
    detail: detail,
    accept: "Erase it",
    is_destructive: true,
  ) {
    store.erase()
  }
}

view OpenedDialog(theirs: Diary, on.close) {
  // Made-up nights must never be mixed with real ones.
  live can_merge = not store.diary.is_sample and not theirs.is_sample
  live differing = entry_differences(store.diary, theirs)
  live differing_records = record_differences(store.diary.time_off, theirs.time_off)
  live nights = handovers(store.diary, theirs)
  var chosen: Chosen = Set()
  var chosen_records = Set<Text>()
  var kept = Set<Date>()

  // An entry whose other version is refused stays mine, even if it's among those chosen.
  live entries = Set.of(
    @differing
      .filter(it => @chosen.has((it.date, it.mine.id)) and find_mistake(it) is none)
      .map(it => (it.date, it.mine.id))
  )
  live records =
    Set.of(@differing_records.map(it => it.mine.id).filter(id => @chosen_records.has(id)))
  live kept_nights = Set.of(@nights.map(it => it.date).filter(date => @kept.has(date)))
  live versions = @entries.size + @records.size
  live handed_over = @nights.size - @kept_nights.size
  live choices = @nights.size + @differing.size + @differing_records.size

  fn keep_all() {
    (@chosen, @chosen_records) = (Set(), Set())
    @kept = Set.of(@nights.map(it => it.date))
  }

  fn take_all() {
    @chosen = Set.of(@differing.map(it => (it.date, it.mine.id)))
    @chosen_records = Set.of(@differing_records.map(it => it.mine.id))
    @kept = Set()
  }

  fn merge() {
    took = if @versions == 0 { "" } else { ", and took their version of {@versions}" }
    moved = if @handed_over == 0 {
      ""
    } else {
      " {@handed_over.with_noun("night", "nights")} changed hands."
    }

    plan = MergePlan {
      theirs,
      shown: @differing,
      chosen: @entries,
      shown_records: @differing_records,
      chosen_records: @records,
      shown_nights: @nights,
      kept_nights: @kept_nights,
    }

    (before, records_before) = (store.diary.count_interruptions(), store.diary.time_off.size)
    if not store.merge(plan) {
      toasts.show(
        "Another tab has just changed a night, an entry or a record, so nothing was merged. Check the list again.",
        kind: :warning,
      )
      return
    }

    added = store.diary.count_interruptions() - before
    also = if theirs.time_off.is_empty() {
      ""
    } else {
      " and {record_count(store.diary.time_off.size - records_before)}"
    }

    store.announce("Added {added.with_noun("interruption", "interruptions")}{also}{took}.{moved}")
    on.close()
  }

  <dialog.AlertDialog class="opened" aria-label="Open this diary" on.close={on.close()}>
    <h2>"Open this diary"</h2>
    <div class="findings">
      <p class="contents">
        "It has {theirs.count_interruptions().with_noun("interruption", "interruptions")} and "
        "{theirs.swaps.size.with_noun("swapped night", "swapped nights")}, for {theirs.people().join(", ")}."
        if not theirs.time_off.is_empty() { " It also has {record_count(theirs.time_off.size)}." }
      </p>
      <p class="muted">
        if @can_merge {
          "Merging adds the interruptions, swaps and time off that yours lacks, even any that you removed, and keeps your rota and policy. "
        }
        "Replacing discards all that's here."
      </p>
      if @can_merge {
        <MergeWarnings theirs={theirs} chosen_records={@chosen_records} kept_nights={@kept_nights}/>
        <Handovers listed={@nights} kept={edit @kept}/>
        <Differences listed={@differing} chosen={edit @chosen}/>
        <RecordDifferences listed={@differing_records} chosen={edit @chosen_records}/>
      }
    </div>
    if @can_merge and @choices > 0 {
      <div class="row all-at-once">
        <button class="small" on.click={keep_all()}>"Keep all of mine"</button>
        <button class="small" on.click={take_all()}>"Take all of theirs"</button>
        <small class="muted" role="status">
          "Taking theirs for {@handed_over + @versions} of {@choices}"
        </small>
        // The list itself may be scrolled out of sight.
        if @handed_over > 0 {
          <small>"{@handed_over.with_noun("night", "nights")} will change hands."</small>
        }
      </div>
    }
    <footer class="row">
      <button on.click={on.close()}>"Cancel"</button>
      <button
        class="danger"
        on.click={
          store.replace(theirs)
          on.close()
        }
      >
        "Replace mine"
      </button>
      if @can_merge {
        <button class="primary" on.click={merge()}>"Merge into mine"</button>
      }
    </footer>
  </dialog.AlertDialog>
}

view MergeWarnings(theirs: Diary, chosen_records: Set<Text>, kept_nights: Set<Date>) {
  live disputed = disputes(store.diary, theirs)
  live added = newcomers_by_swap(store.diary, theirs, kept_nights)

  if not @disputed.is_empty() {
    <div class="alert warning">
      <div class="stack">
        <p>
          "The two diaries differ on who covered {@disputed.size.with_noun("night", "nights")}, and merging goes by yours. "
          "If the file is right, first change your rota or record a swap."
        </p>
        <ul>
          for it in @disputed[..min(most_disputes_listed, @disputed.size)] {
            <li>
              "{locale.date(it.date)}: {it.theirs} in the file, {it.mine else "nobody"} in yours"
            </li>
          }
          if @disputed.size > most_disputes_listed {
            <li>"and {@disputed.size - most_disputes_listed} more"</li>
          }
        </ul>
      </div>
    </div>
  }
  <Newcomers what="swaps" added={@added}/>
  <Newcomers
    what="time off"
    added={newcomers_by_record(store.diary, theirs.time_off, chosen_records)}
  />
}

view Newcomers(what: Str, added: List<Name>) {
  if not added.is_empty() {
    <div class="alert warning">
      <p>
        "Merging adds {what} for someone new: {added.join(", ")}. "
        "If your diary has them under another name, first rename them to match, or they'll count as two people."
      </p>
    </div>
  }
}

pub view UnreadableNotice() {
  <p class="alert danger" role="alert">
    "The diary that's saved in this browser can't be read, so this is the sample. Before you change anything: "
    <button
      class="link"
      on.click={Files.download(File([store.saved_text()], "broken-nights-unreadable.json"))}
    >
      "Download what was saved"
    </button>
  </p>
}
