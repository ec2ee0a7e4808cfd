// Leaving the sample for a diary of one's own.
import router
import widgets/dialog
import widgets/toasts
import ../local_time { HoldDates }
import ../rules/diary { Diary }
import ../rules/history { Dated }
import ../rules/rota { Rota }
import ../store
import ./rota_form { RotaForm }

pub view SampleNotice() {
  var is_starting = false

  <aside class="sample">
    <p>
      <b>"This is a sample team. "</b>
      "Log when the pager woke them, and see what rest was left. Nothing here goes into your own diary."
    </p>
    <button on.click={@is_starting = true}>"Start your own diary"</button>
  </aside>
  if @is_starting { <SetupDialog on.close={@is_starting = false}/> }
}

view SetupDialog(on.close) {
  fn begin(rota: Dated<Rota>) {
    own = Diary(local_time.device_zone(), rota.from, rota.value)
    store.replace_sample(own) catch :already_started {
      toasts.show("Another tab has just started a diary, so this one wasn't saved.", kind: :error)
    }

    router.push("/")
  }

  <HoldDates/>
  <dialog.AlertDialog aria-label="Start your own diary" on.close={on.close()}>
    <h2>"Start your own diary"</h2>
    <p class="muted">
      "Who takes turns on call? Put them in order. Everything stays in this browser."
    </p>
    <RotaForm
      key="new"
      initial_order={[]}
      initial_nights={7}
      initial_from={local_time.last_night}
      known={[]}
      on.done={begin(value)}
    >
      <button type="button" on.click={on.close()}>"Cancel"</button>
      <button class="primary">"Start the diary"</button>
    </RotaForm>
  </dialog.AlertDialog>
}
