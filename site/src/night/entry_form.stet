// The form that logs an interruption, or corrects one.
import page
import text_search
import widgets/combobox
import ../local_time
import ../rules/entry { Entry, Mistake }
import ../rules/night { Interruption, Night }
import ../store

// `prefix` keeps the ids of two forms apart. The children are its buttons.
pub view EntryForm(
  prefix: Literal,
  night: Night,
  edit entry: Entry,
  children: view(),
  on.done: Interruption,
) {
  var mistake: Mistake? = none
  live suggestions = store.causes.filter(cause => text_search.contains(cause, @entry.cause.trim()))

  fn submit() {
    interruption = read(@entry, night) catch found {
      @mistake = found
      Window.focus("{prefix}-{found.field}")
      return
    }

    on.done(interruption)
  }

  <form class="entry" autocomplete="off" on.submit={submit()} on.input={@mistake = none}>
    <div class="pair">
      <label>
        "Woken at"
        <input
          id="{prefix}-at"
          inputmode="numeric"
          placeholder="e.g. 02:40"
          aria-invalid={@mistake?.field == "at"}
          value={edit @entry.at}
        />
      </label>
      <label>
        "Minutes it took"
        <input
          id="{prefix}-length"
          inputmode="numeric"
          placeholder="e.g. 25"
          aria-invalid={@mistake?.field == "length"}
          value={edit @entry.length}
        />
      </label>
    </div>
    if @entry.is_ambiguous(night.clocks) {
      <label>
        <input type="checkbox" checked={edit @entry.is_second_time}/>
        "This was after the clocks went back"
      </label>
    }
    <label>
      "Woken by"
      <combobox.Combobox
        id="{prefix}-cause"
        placeholder="The alert or the problem"
        aria-invalid={@mistake?.field == "cause"}
        text={@entry.cause}
        options={@suggestions[..min(6, @suggestions.size)]}
        on.input={@entry.cause = value}
        on.pick={(@entry.cause, @mistake) = (value, none)}
      >
        view row(cause) { {cause} }
      </combobox.Combobox>
    </label>
    <label>"Note" <input placeholder="Optional" value={edit @entry.note}/></label>
    if @mistake is some(found) { <p class="danger" role="alert">{found.message}</p> }
    <footer>children()</footer>
  </form>
}

fn read(entry: Entry, night: Night) -> Interruption {
  interruption = entry.read(page.uuid(), night.clocks, store.sleep_after(night.date), store.causes)
  if local_time.is_still_to_come(night.date, interruption.at) { fail Mistake.future_time }
  interruption
}
