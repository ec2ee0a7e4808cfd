// The dialog that moves the diary's first night later.
import locale
import time { Date }
import widgets/dialog
import ../local_time { shifted }
import ../rules/first_night { first_night }
import ../store

pub view FirstNightButton() {
  var is_moving = false

  if first_night(store.diary) is some(first) and first < local_time.today {
    <button on.click={@is_moving = true}>"Move the first night"</button>
    if @is_moving {
      <FirstNightDialog first={first} on.close={@is_moving = false}/>
    }
  }
}

view FirstNightDialog(first: Date, on.close) {
  var chosen: Date? = none
  var interrupted: Date? = none

  fn save() {
    night = @chosen else return
    store.move_first_night(night) catch :interrupted(earlier) {
      @interrupted = earlier
      return
    }

    store.announce("The rota now covers no night before {locale.date(night)}.")
    on.close()
  }

  <dialog.Dialog aria-label="Move the first night" on.close={on.close()}>
    <h2>"Move the first night"</h2>
    <form on.submit={save()} on.input={@interrupted = none}>
      <p class="muted">
        "The diary begins on {locale.date(first)}, and you can move that as far as tonight. "
        "Earlier nights will belong to nobody, unless they were swapped. Every other night keeps its person."
      </p>
      <label>
        "New first night"
        <input
          type="date"
          autofocus
          required
          min="{shifted(first, 1)}"
          max="{local_time.today}"
          value={edit @chosen}
        />
      </label>
      if @interrupted is some(night) {
        <p class="danger" role="alert">
          "The night of {locale.date(night)} has an interruption, so the diary can't begin after it."
        </p>
      }
      <footer>
        <button type="button" on.click={on.close()}>"Cancel"</button>
        <button class="primary">"Move it"</button>
      </footer>
    </form>
  </dialog.Dialog>
}
