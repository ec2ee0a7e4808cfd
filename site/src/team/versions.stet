// The entries that two diaries have in different versions, with a choice for each.
import locale
import ../rules/differences { Difference }
import ../rules/entry { Entry, Mistake }
import ../rules/merging { Chosen }
import ../rules/night { Interruption }
import ../store
import ../words { duration }

// Taking theirs counts as editing mine, so it's refused if the Edit form couldn't read it.
pub fn find_mistake(it: Difference) -> Mistake? {
  (clocks, next) = (store.night_on(it.date).clocks, store.sleep_after(it.date))
  _ = Entry.of(it.theirs).read(it.theirs.id, clocks, next, []) catch found { return found }
  none
}

pub view Differences(listed: List<Difference>, edit chosen: Chosen) {
  if not listed.is_empty() {
    <div class="differences stack">
      <p>
        "The two diaries have different versions of {listed.size.with_noun("entry", "entries")}. "
        "Taking theirs counts as editing yours."
      </p>
      for place, it in listed key place {
        <Choice place={place} difference={it} chosen={edit @chosen}/>
      }
    </div>
  }
}

view Choice(place: Int, difference: Difference, edit chosen: Chosen) {
  live entry = (difference.date, difference.mine.id)
  live mistake = find_mistake(difference)
  live is_taken = @chosen.has(@entry) and @mistake is none

  <fieldset>
    <legend>"The night of {locale.date(difference.date)}"</legend>
    <label>
      <input
        type="radio"
        name="version-{place}"
        checked={not @is_taken}
        on.change={_ = @chosen.swap_remove(@entry)}
      />
      <span><b>"Keep mine: "</b>{describe(difference.mine)}</span>
    </label>
    <label>
      <input
        type="radio"
        name="version-{place}"
        checked={@is_taken}
        disabled={@mistake is not none}
        on.change={@chosen.add(@entry)}
      />
      <span><b>"Take theirs: "</b>{describe(difference.theirs)}</span>
    </label>
    if @mistake is some(found) {
      <small class="danger">"Theirs can't be taken as it is. {found.message}"</small>
    }
  </fieldset>
}

fn describe(it: Interruption) -> Text {
  hour = if it.is_second_time { " (after the clocks went back)" } else { "" }
  note = if it.note.is_empty() { "" } else { ", “{it.note}”" }
  "{it.at}{hour} for {duration(it.minutes)}, {it.cause}{note}"
}
