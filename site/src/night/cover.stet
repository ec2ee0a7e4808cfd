// Who had the pager, and the dialog that records a swap.
import avatar { Avatar }
import icons { Icon }
import time { Date }
import widgets/dialog
import ../local_time { HoldDates }
import ../rules/name { read_name }
import ../rules/night { Night }
import ../rules/swap { Swap, possible_returns, stint_from }
import ../store
import ../words { date_range }

pub view Cover(night: Night) {
  var is_swapping = false

  <div class="cover">
    if night.covered_by is some(person) {
      <Avatar name={person} aria-hidden="true"/>
      <p>
        <b>{person}</b>
        <small>
          if night.is_swapped() and night.rostered is some(rostered) {
            "covering for {rostered}"
          } else {
            "on call"
          }
        </small>
      </p>
    }
    <button on.click={@is_swapping = true}>
      <Icon name={icons.arrow_left_right}/>
      if night.covered_by is none { "Choose who covers" } else { "Swap" }
    </button>
  </div>
  if @is_swapping {
    <SwapDialog key={night.date} night={night} on.close={@is_swapping = false}/>
  }
}

view SwapDialog(night: Night, on.close) {
  live others = store.people.filter(person => person != night.covered_by)
  var choice: Text = if night.is_swapped() and night.rostered is some(rostered) {
    rostered
  } else {
    @others.first() else ""
  }

  var newcomer = ""
  var count = 1
  var returned_from: Date? = none

  live stint = stint_from(store.diary, night.date)
  live given = @stint[..@count.clamp(1, @stint.size)]
  live named = read_name(if @choice.is_empty() { @newcomer } else { @choice }, store.people)
  live taker = if @named == night.covered_by { none } else { @named }
  live returns = if @taker is some(person) {
    possible_returns(store.diary, person, night.date, @given.size)
  } else {
    []
  }

  fn save() {
    person = @taker else return
    returned = @returns.first_where(run => run.first() == @returned_from) else []
    agreed = Swap { giver: night.covered_by, taker: person, given: @given, returned }
    store.swap(agreed)
    store.announce("{person} has {date_range(agreed.given)}.")
    on.close()
  }

  <HoldDates/>
  <dialog.Dialog aria-label="Record a swap" on.close={on.close()}>
    <h2>"Record a swap"</h2>
    <form on.submit={save()}>
      <p class="muted">
        "A night counts for whoever really covers it, along with all that's logged on it."
      </p>
      <label>
        "Covered by"
        <select value={edit @choice} on.change={@returned_from = none}>
          for person in @others { <option value={person}>{person}</option> }
          <option value="">"Someone else…"</option>
        </select>
      </label>
      if @choice.is_empty() {
        <label>"Their name" <input value={edit @newcomer}/></label>
      }
      <label>
        "Which nights"
        <select value={edit @count} on.change={@returned_from = none}>
          for size in 1..=@stint.size {
            <option value="{size}">{date_range(@stint[..size])}</option>
          }
        </select>
      </label>
      if night.covered_by is some(giver) and not @returns.is_empty() {
        <label>
          "In return, {giver} covers"
          <select value={edit @returned_from}>
            <option value="">"Nothing"</option>
            for run in @returns key run[0] { <option value="{run[0]}">{date_range(run)}</option> }
          </select>
        </label>
      }
      <footer>
        <button type="button" on.click={on.close()}>"Cancel"</button>
        <button class="primary" disabled={@taker is none}>"Save the swap"</button>
      </footer>
    </form>
  </dialog.Dialog>
}
