// The list of a night's interruptions, where each can be corrected or removed.
import icons { Icon }
import time { Date }
import widgets/dialog
import ../local_time { HoldDates }
import ../questions
import ../rules/blame { costs }
import ../rules/entry { Entry }
import ../rules/night { Interruption, Night }
import ../rules/rest { Rest }
import ../rules/too_close { merged_with }
import ../store
import ../words { duration, times }
import ./entry_form { EntryForm }

action remove(date: Date, interruption: Interruption) {
  overlap if running

  name = "{interruption.cause} at {interruption.at}"
  answer = await questions.offer_undo(() => {
    store.remove_interruption(date, interruption.id)

    // A removal that wasn't saved would go with the next save, so it needs its Undo too.
    if store.is_saved() { "Removed {name}." } else { "Removing {name} couldn't be saved." }
  })

  if answer == :yes { store.save_interruption(date, interruption) }
}

pub view Interruptions(night: Night, rest: Rest) {
  var editing: Interruption? = none
  live ordered = Night { ..night, interruptions: night.in_order() }
  live notes = cost_notes(@ordered, rest)

  if night.interruptions.is_empty() {
    <p class="empty">"Nothing is logged, so this counts as a quiet night."</p>
  }
  <ol class="interruptions" tabindex="-1">
    for i, interruption in @ordered.interruptions {
      <Row
        number={i + 1}
        cost={@notes.get(i) else ""}
        night={night}
        interruption={interruption}
        on.edit={@editing = interruption}
      />
    }
  </ol>
  if @editing is some(logged) {
    <EditDialog key={logged.id} night={night} logged={logged} on.close={@editing = none}/>
  }
}

// The night's interruptions have to be in order.
fn cost_notes(night: Night, rest: Rest) -> List<Text> {
  (sleep, spans, charged) = (night.sleep(), night.incidents(), costs(night))
  List.filled_by(spans.size, i => {
    if not sleep.is_touched_by(spans[i]) {
      return "Outside the sleeping hours, {times(sleep.hours, night.clocks)}"
    }

    cost = if charged[i] == 0 { "Cost no more rest" } else { "Cost {duration(charged[i])} of rest" }
    other = merged_with(sleep, rest, spans[..i], spans[i])
    if other is some(place) { "{cost} · merged with {place + 1}" } else { cost }
  })
}

view Row(number: Int, cost: Str, night: Night, interruption: Interruption, on.edit) {
  live span = interruption.span(night.clocks)
  live name = "{interruption.cause} at {interruption.at}"

  <li>
    <span class="number-mark" aria-hidden="true">"{number}"</span>
    <div>
      <b>{interruption.cause}</b>
      <small class="when">"{times(@span, night.clocks)} · {duration(interruption.minutes)}"</small>
      <small class="cost">{cost}</small>
      if not interruption.note.is_empty() { <small class="note">{interruption.note}</small> }
    </div>
    <button class="ghost icon small" aria-label="Edit {@name}" data-tip="Edit" on.click={on.edit()}>
      <Icon name={icons.pencil}/>
    </button>
    <button
      class="ghost icon small"
      aria-label="Remove {@name}"
      data-tip="Remove"
      on.click={remove(night.date, interruption)}
    >
      <Icon name={icons.trash}/>
    </button>
  </li>
}

view EditDialog(night: Night, logged: Interruption, on.close) {
  var entry = Entry.of(logged)

  fn save(corrected: Interruption) {
    store.save_interruption(night.date, Interruption { ..corrected, id: logged.id })
    on.close()
  }

  <HoldDates/>
  <dialog.Dialog aria-label="Edit the interruption" on.close={on.close()}>
    <h2>"Edit the interruption"</h2>
    <EntryForm prefix="edit" night={night} entry={edit @entry} on.done={save(value)}>
      <button type="button" on.click={on.close()}>"Cancel"</button>
      <button class="primary">"Save"</button>
    </EntryForm>
  </dialog.Dialog>
}
