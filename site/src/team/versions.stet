// The nights, entries and records on which two diaries differ, with a choice for each.
import locale
import ../rules/entry { Mistake }
import ../rules/merge/choices { Choices, Item }
import ../rules/merge/merge { Differences }
import ../rules/night { Interruption }
import ../rules/time_off { TimeOff }
import ../words { duration, record_count }

// `on.choose` gives an item, and whether theirs is to be taken.
pub view Versions(
  listed: Differences,
  mistakes: Map<Item, Mistake>,
  choices: Choices,
  on.choose: (Item, Bool),
) {
  if not listed.nights.is_empty() {
    <div class="differences stack">
      <p>
        "The file's swaps would give {listed.nights.size.with_noun("night", "nights")} to someone else. "
        "Keep yours if a swap was called off."
      </p>
      for it in listed.nights {
        <Choice
          group="night-{it.date}"
          title="The night of {locale.date(it.date)}"
          mine={it.mine else "nobody"}
          theirs={it.theirs}
          is_taken={choices.takes(it.item())}
          on.choose={on.choose((it.item(), value))}
        />
      }
    </div>
  }
  if not listed.entries.is_empty() {
    <div class="differences stack">
      <p>
        "The two diaries have different versions of {listed.entries.size.with_noun("entry", "entries")}. "
        "Taking theirs counts as editing yours."
      </p>
      for place, it in listed.entries key place {
        <Choice
          group="entry-{place}"
          title="The night of {locale.date(it.date)}"
          mine={describe_entry(it.mine)}
          theirs={describe_entry(it.theirs)}
          is_taken={choices.takes(it.item())}
          mistake={mistakes.get(it.item())}
          on.choose={on.choose((it.item(), value))}
        />
      }
    </div>
  }
  if not listed.records.is_empty() {
    <div class="differences stack">
      <p>"The two diaries have different versions of {record_count(listed.records.size)}."</p>
      for place, it in listed.records key place {
        <Choice
          group="record-{place}"
          title="Time off on {locale.date(it.mine.date)}"
          mine={describe_record(it.mine)}
          theirs={describe_record(it.theirs)}
          is_taken={choices.takes(it.item())}
          on.choose={on.choose((it.item(), value))}
        />
      }
    </div>
  }
}

view Choice(
  group: Str,
  title: Str,
  mine: Str,
  theirs: Str,
  is_taken: Bool,
  mistake: Mistake? = none,
  on.choose: Bool,
) {
  <fieldset>
    <legend>{title}</legend>
    <label>
      <input
        type="radio"
        name="version-{group}"
        checked={not is_taken}
        on.change={on.choose(false)}
      />
      <span><b>"Keep mine: "</b>{mine}</span>
    </label>
    <label>
      <input
        type="radio"
        name="version-{group}"
        checked={is_taken}
        disabled={mistake is not none}
        on.change={on.choose(true)}
      />
      <span><b>"Take theirs: "</b>{theirs}</span>
    </label>
    if mistake is some(found) {
      <small class="danger">"Theirs can't be taken as it is. {found.message}"</small>
    }
  </fieldset>
}

fn describe_entry(it: Interruption) -> Text {
  hour = if it.is_second_time { " (after the clocks went back)" } else { "" }
  "{it.at}{hour} for {duration(it.minutes)}, {it.cause}{quoted(it.note)}"
}

fn describe_record(it: TimeOff) -> Text {
  "{it.person}, {duration(it.minutes)} on {locale.date(it.date)}{quoted(it.note)}"
}

fn quoted(note: Str) -> Text {
  if note.is_empty() { "" } else { ", “{note}”" }
}
