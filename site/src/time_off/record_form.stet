// The dialog that records time off, or corrects a record.
import icons { Icon }
import locale
import page
import time { Date }
import widgets/dialog
import ../local_time { shifted }
import ../rules/diary { earliest_date }
import ../rules/time_off { Draft, RecordMistake, most_days_ahead, policy_for_day }
import ../store
import ../words { duration }

pub view RecordButton(person: Str = "") {
  var draft: Draft? = none

  <button
    class="primary"
    on.click={@draft = Draft { id: page.uuid(), person, date: local_time.today }}
  >
    <Icon name={icons.plus}/>"Record time off"
  </button>
  if @draft is some(blank) {
    <RecordDialog
      key={blank.id}
      title="Time off taken or booked"
      initial={blank}
      on.close={@draft = none}
    />
  }
}

pub view RecordDialog(title: Str, initial: Draft, on.close) {
  var draft = initial
  var mistake: RecordMistake? = none

  // Without its note, so that typing one doesn't work the balance out again.
  live unnoted = Draft { ..@draft, note: "" }
  live balance: Int? = store.balance_with(@unnoted.read()) catch _ { none }

  fn save() {
    save_draft(@draft) catch RecordMistake(found) {
      @mistake = found
      Window.focus("record-{found.field}")
      return
    }

    on.close()
  }

  <dialog.Dialog aria-label={title} on.close={on.close()}>
    <h2>{title}</h2>
    <form class="record" autocomplete="off" on.submit={save()} on.input={@mistake = none}>
      <label>
        "Who"
        <select
          id="record-person"
          aria-invalid={@mistake?.field == "person"}
          value={edit @draft.person}
        >
          <option value="">"Choose someone…"</option>
          for person in store.people { <option value={person}>{person}</option> }
        </select>
      </label>
      <label>
        "Date"
        <input
          id="record-date"
          type="date"
          required
          min="{earliest_date}"
          max="{shifted(local_time.today, most_days_ahead)}"
          aria-invalid={@mistake?.field == "date"}
          value={edit @draft.date}
        />
      </label>
      <label>
        "Length"
        <input
          id="record-length"
          placeholder="e.g. 90m or 1h 30m"
          aria-invalid={@mistake?.field == "length"}
          value={edit @draft.length}
        />
      </label>
      <label>"Note" <input placeholder="Optional" value={edit @draft.note}/></label>
      if @mistake is some(found) {
        <p class="danger" role="alert">{explain(found, @draft.date else local_time.today)}</p>
      } else if @balance is some(minutes) and minutes < 0 {
        <p class="alert warning" role="status">
          "This leaves {@draft.person} overdrawn by {duration(-minutes)} on that date. You can still save it."
        </p>
      }
      <footer>
        <button type="button" on.click={on.close()}>"Cancel"</button>
        <button class="primary">"Save"</button>
      </footer>
    </form>
  </dialog.Dialog>
}

fn save_draft(draft: Draft) {
  record = draft.read()
  store.save_time_off(record) catch :bad_record(mistake) { fail mistake }
  store.announce(
    "{record.person} has {duration(record.minutes)} off on {locale.date(record.date)}."
  )
}

fn explain(mistake: RecordMistake, date: Date) -> Text {
  match mistake {
    :unknown_person => "Choose someone who's in the diary."
    :date_out_of_range => "Give a date from 2000 to {most_days_ahead} days ahead."
    :not_a_working_day => "{locale.date(date, :weekday)}, {locale.date(date)} isn't a working day."
    :no_length => "Give a length from 1m to a working day, such as 90m or 1h 30m."
    :over_a_working_day => "One person can't have more than a working day ({duration(policy_for_day(store.diary, date).day_length)}) off in all on one date."
  }
}
