// The form that puts a team in order, for a new diary or from a date on.
import icons { Icon }
import time { Date }
import extra/sortable { Sortable }
import ../local_time { shifted }
import ../rules/diary { earliest_date }
import ../rules/history { Dated }
import ../rules/name { Name, read_name }
import ../rules/rota { Rota, TurnLength }
import ../words { short_date }

// `known` has the names whose spelling is kept, and `caution` is drawn for the chosen first night.
pub view RotaForm(
  initial_order: List<Name>,
  initial_nights: TurnLength,
  initial_from: Date,
  known: List<Name>,
  caution: view(Date),
  children: view(),
  on.done: Dated<Rota>,
) {
  var order = Set.of(initial_order).keys()
  var nights_each: TurnLength? = initial_nights
  var from: Date? = initial_from
  var typed = ""
  var problem: Text? = none

  // Returns false if a name couldn't be added.
  fn add_typed() -> Bool {
    for part in @typed.split(',').list().filter(it => not it.is_blank()) {
      name = read_name(part, @order + known) else {
        @problem = "That name is too long."
        return false
      }

      if not @order.has(name) { @order.push(name) }
    }

    (@typed, @problem) = ("", none)
    true
  }

  // A name that was typed but not yet added is meant to be on the rota too.
  fn submit() {
    if not add_typed() { return }
    if @order.is_empty() {
      @problem = "Add at least one person."
    } else if @nights_each is some(nights) and @from is some(first) {
      on.done(Dated { from: first, value: Rota { order: @order, nights_each: nights } })
    }
  }

  <form autocomplete="off" on.submit={submit()}>
    <div class="adder">
      <label>
        "Add people"
        <input
          placeholder="Names, with commas between"
          autofocus
          value={edit @typed}
          on.keydown.enter.prevent={_ = add_typed()}
        />
      </label>
      <button type="button" on.click={_ = add_typed()}>"Add"</button>
    </div>
    if not @order.is_empty() {
      <Sortable
        items={@order}
        id={name => name}
        name={name => name}
        label="Order of turns"
        on.move={value.apply(edit @order, name => name)}
      >
        view row(name) {
          <span class="person">{name}</span>
          if @nights_each is some(nights)
              and @from is some(first)
              and @order.find(name) is some(place) {
            <small class="muted first-turn">
              "from {short_date(shifted(first, place * nights))}"
            </small>
          }
          <button
            type="button"
            class="ghost icon small"
            aria-label="Remove {name}"
            on.click={@order.retain(other => other != name)}
          >
            <Icon name={icons.x}/>
          </button>
        }
      </Sortable>
    }
    <div class="pair">
      <label>
        "Nights in a turn" <input inputmode="numeric" required value={edit @nights_each}/>
      </label>
      <label>
        "First turn begins" <input type="date" required min="{earliest_date}" value={edit @from}/>
      </label>
    </div>
    if @from is some(first) { caution(first) }
    if @problem is some(message) { <p class="danger" role="alert">{message}</p> }
    <footer>children()</footer>
  </form>
}
