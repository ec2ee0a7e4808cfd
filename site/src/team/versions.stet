// The nights, entries and records on which two diaries differ, with a choice for each.
import locale
import time { Date }
import ../rules/merge/entries { Chosen, EntryDifference }
import ../rules/entry { Entry, Mistake }
import ../rules/merge/nights { Handover }
import ../rules/merge/records { RecordDifference }
import ../rules/night { Interruption }
import ../rules/time_off { TimeOff }
import ../store
import ../words { duration, record_count }

// Taking theirs counts as editing mine, so it's refused if the Edit form couldn't read it.
pub fn find_mistake(it: EntryDifference) -> Mistake? {
  (clocks, next) = (store.night_on(it.date).clocks, store.sleep_after(it.date))
  _ = Entry.of(it.theirs).read(it.theirs.id, clocks, next, []) catch found { return found }
  none
}

pub view Handovers(listed: List<Handover>, edit kept: Set<Date>) {
  if not listed.is_empty() {
    <div class="differences stack">
      <p>
        "The file's swaps would give {listed.size.with_noun("night", "nights")} to someone else. "
        "Keep yours if a swap was called off."
      </p>
      for it in listed {
        <Choice
          group="night-{it.date}"
          title="The night of {locale.date(it.date)}"
          mine={it.mine else "nobody"}
          theirs={it.theirs}
          is_taken={not @kept.has(it.date)}
          on.choose={if value { _ = @kept.swap_remove(it.date) } else { @kept.add(it.date) }}
        />
      }
    </div>
  }
}

pub view Differences(listed: List<EntryDifference>, edit chosen: Chosen) {
  if not listed.is_empty() {
    <div class="differences stack">
      <p>
        "The two diaries have different versions of {listed.size.with_noun("entry", "entries")}. "
        "Taking theirs counts as editing yours."
      </p>
      for place, it in listed key place {
        <EntryChoice place={place} difference={it} chosen={edit @chosen}/>
      }
    </div>
  }
}

view EntryChoice(place: Int, difference: EntryDifference, edit chosen: Chosen) {
  live entry = (difference.date, difference.mine.id)
  live mistake = find_mistake(difference)

  <Choice
    group="{place}"
    title="The night of {locale.date(difference.date)}"
    mine={describe(difference.mine)}
    theirs={describe(difference.theirs)}
    is_taken={@chosen.has(@entry) and @mistake is none}
    mistake={@mistake}
    on.choose={if value { @chosen.add(@entry) } else { _ = @chosen.swap_remove(@entry) }}
  />
}

pub view RecordDifferences(listed: List<RecordDifference>, edit chosen: Set<Text>) {
  if not listed.is_empty() {
    <div class="differences stack">
      <p>"The two diaries have different versions of {record_count(listed.size)}."</p>
      for place, it in listed key place {
        <Choice
          group="record-{place}"
          title="Time off on {locale.date(it.mine.date)}"
          mine={describe_record(it.mine)}
          theirs={describe_record(it.theirs)}
          is_taken={@chosen.has(it.mine.id)}
          on.choose={
            if value { @chosen.add(it.mine.id) } else { _ = @chosen.swap_remove(it.mine.id) }
          }
        />
      }
    </div>
  }
}

// `on.choose` says whether theirs is to be taken.
view Choice(
  group: Str,
  title: Str,
  mine: Str,
  theirs: Str,
  is_taken: Bool,
  mistake: Mistake? = none,
  on.choose: Bool,
) {
  <fieldset>
    <legend>{title}</legend>
    <label>
      <input
        type="radio"
        name="version-{group}"
        checked={not is_taken}
        on.change={on.choose(false)}
      />
      <span><b>"Keep mine: "</b>{mine}</span>
    </label>
    <label>
      <input
        type="radio"
        name="version-{group}"
        checked={is_taken}
        disabled={mistake is not none}
        on.change={on.choose(true)}
      />
      <span><b>"Take theirs: "</b>{theirs}</span>
    </label>
    if mistake is some(found) {
      <small class="danger">"Theirs can't be taken as it is. {found.message}"</small>
    }
  </fieldset>
}

fn describe(it: Interruption) -> Text {
  hour = if it.is_second_time { " (after the clocks went back)" } else { "" }
  "{it.at}{hour} for {duration(it.minutes)}, {it.cause}{quoted(it.note)}"
}

fn describe_record(it: TimeOff) -> Text {
  "{it.person}, {duration(it.minutes)} on {locale.date(it.date)}{quoted(it.note)}"
}

fn quoted(note: Str) -> Text {
  if note.is_empty() { "" } else { ", “{note}”" }
}
