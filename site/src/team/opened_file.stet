// The dialog that merges a diary file into mine, or puts it in mine's place.
import widgets/dialog
import widgets/toasts
import ../rules/diary { Diary }
import ../rules/entry { Entry, Mistake }
import ../rules/merge/choices { Choices, Item }
import ../rules/merge/entries { EntryDifference }
import ../rules/merge/merge { MergePlan, differences }
import ../store
import ../words { record_count }
import ./merge_warnings { MergeWarnings }
import ./versions { Versions }

const out_of_date = "Another tab has just changed a night, an entry or a record, so nothing was merged. Check the list again."

pub view OpenedDialog(theirs: Diary, on.close) {
  // Made-up nights must never be mixed with real ones.
  live can_merge = not store.diary.is_sample and not theirs.is_sample
  live listed = differences(store.diary, theirs)
  live items = @listed.items()
  live mistakes = find_mistakes(@listed.entries)
  var asked_for = Choices {}

  // Another tab can change the list, so a choice counts only while it's listed and allowed.
  live choices = Choices.of(@items, item => @asked_for.takes(item) and not @mistakes.has(item))

  fn merge() {
    plan = MergePlan { theirs, shown: @listed, choices: @choices }
    merge_and_announce(plan) catch :list_out_of_date {
      toasts.show(out_of_date, kind: :warning)
      return
    }

    on.close()
  }

  fn replace() {
    store.replace(theirs)
    on.close()
  }

  <dialog.AlertDialog class="opened" aria-label="Open this diary" on.close={on.close()}>
    <h2>"Open this diary"</h2>
    <div class="findings">
      <Contents theirs={theirs} can_merge={@can_merge}/>
      if @can_merge {
        <MergeWarnings theirs={theirs} choices={@choices}/>
        <Versions
          listed={@listed}
          mistakes={@mistakes}
          choices={@choices}
          on.choose={@asked_for.is_taken[value.0] = value.1}
        />
      }
    </div>
    if @can_merge and not @items.is_empty() {
      <AllAtOnce
        choices={@choices}
        total={@items.size}
        on.choose={@asked_for = Choices.of(@items, _ => value)}
      />
    }
    <footer class="row">
      <button on.click={on.close()}>"Cancel"</button>
      <button class="danger" on.click={replace()}>"Replace mine"</button>
      if @can_merge {
        <button class="primary" on.click={merge()}>"Merge into mine"</button>
      }
    </footer>
  </dialog.AlertDialog>
}

view Contents(theirs: Diary, can_merge: Bool) {
  <p class="contents">
    "It has {theirs.count_interruptions().with_noun("interruption", "interruptions")} and "
    "{theirs.swaps.size.with_noun("swapped night", "swapped nights")}, for {theirs.people().join(", ")}."
    if not theirs.time_off.is_empty() { " It also has {record_count(theirs.time_off.size)}." }
  </p>
  <p class="muted">
    if can_merge {
      "Merging adds the interruptions, swaps and time off that yours lacks, even any that you removed, and keeps your rota and policy. "
    }
    "Replacing discards all that's here."
  </p>
}

// `on.choose` says whether theirs are to be taken.
view AllAtOnce(choices: Choices, total: Int, on.choose: Bool) {
  live nights = choices.count_nights_taken()

  <div class="row all-at-once">
    <button class="small" on.click={on.choose(false)}>"Keep all of mine"</button>
    <button class="small" on.click={on.choose(true)}>"Take all of theirs"</button>
    <small class="muted" role="status">
      "Taking theirs for {choices.count_taken()} of {total}"
    </small>
    // The list itself may be scrolled out of sight.
    if @nights > 0 {
      <small>"{@nights.with_noun("night", "nights")} will change hands."</small>
    }
  </div>
}

// Taking their version of an entry counts as editing mine, so it's ruled out if the Edit form
// couldn't read it.
fn find_mistakes(listed: [EntryDifference]) -> Map<Item, Mistake> {
  var mistakes = Map<Item, Mistake>()
  for it in listed {
    (clocks, next) = (store.night_on(it.date).clocks, store.sleep_after(it.date))
    _ = Entry.of(it.theirs).read(it.theirs.id, clocks, next, []) catch found {
      mistakes[it.item()] = found
    }
  }

  mistakes
}

fn merge_and_announce(plan: MergePlan) {
  (entries, records) = (store.diary.count_interruptions(), store.diary.time_off.size)
  store.merge(plan)
  store.announce(
    summary(plan, store.diary.count_interruptions() - entries, store.diary.time_off.size - records)
  )
}

fn summary(plan: MergePlan, entries_added: Int, records_added: Int) -> Text {
  nights = plan.choices.count_nights_taken()
  versions = plan.choices.count_taken() - nights
  var text = "Added {entries_added.with_noun("interruption", "interruptions")}"
  if not plan.theirs.time_off.is_empty() { text.add(" and {record_count(records_added)}") }
  if versions > 0 { text.add(", and took their version of {versions}") }
  if nights > 0 {
    text.add(". {nights.with_noun("night", "nights")} changed hands")
  }

  "{text}."
}
