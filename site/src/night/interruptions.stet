// The list of a night's interruptions, where each can be corrected or removed.
import icons { Icon }
import time { Date }
import widgets/dialog
import widgets/toasts
import ../rules/entry { Entry }
import ../rules/night { Interruption, Night }
import ../store
import ../words { duration, times }
import ./entry_form { EntryForm }

action remove(date: Date, interruption: Interruption) {
  overlap if running

  store.remove_interruption(date, interruption.id)
  if await toasts.show_with_button("Removed {interruption.cause} at {interruption.at}.", "Undo") {
    store.save_interruption(date, interruption)
  }
}

pub view Interruptions(night: Night) {
  var editing: Interruption? = none

  if night.interruptions.is_empty() {
    <p class="empty">"Nothing is logged, so this counts as a quiet night."</p>
  }
  <ol class="interruptions" tabindex="-1">
    for i, interruption in night.in_order() {
      <Row
        number={i + 1}
        night={night}
        interruption={interruption}
        on.edit={@editing = interruption}
      />
    }
  </ol>
  if @editing is some(logged) {
    <EditDialog key={logged.id} night={night} logged={logged} on.close={@editing = none}/>
  }
}

view Row(number: Int, night: Night, interruption: Interruption, on.edit) {
  live span = interruption.span(night.clocks)
  live name = "{interruption.cause} at {interruption.at}"

  <li>
    <span class="number-mark" aria-hidden="true">"{number}"</span>
    <div>
      <b>{interruption.cause}</b>
      <small class="when">"{times(@span, night.clocks)} · {duration(interruption.minutes)}"</small>
      if not interruption.note.is_empty() { <small class="note">{interruption.note}</small> }
    </div>
    <button class="ghost icon" aria-label="Edit {@name}" data-tip="Edit" on.click={on.edit()}>
      <Icon name={icons.pencil}/>
    </button>
    <button
      class="ghost icon"
      aria-label="Remove {@name}"
      data-tip="Remove"
      on.click={remove(night.date, interruption)}
    >
      <Icon name={icons.trash}/>
    </button>
  </li>
}

view EditDialog(night: Night, logged: Interruption, on.close) {
  var entry = Entry.of(logged)

  fn save(corrected: Interruption) {
    store.save_interruption(night.date, Interruption { ..corrected, id: logged.id })
    on.close()
  }

  <dialog.Dialog aria-label="Edit the interruption" on.close={on.close()}>
    <h2>"Edit the interruption"</h2>
    <EntryForm prefix="edit" night={night} entry={edit @entry} on.done={save(value)}>
      <button type="button" on.click={on.close()}>"Cancel"</button>
      <button class="primary">"Save"</button>
    </EntryForm>
  </dialog.Dialog>
}
