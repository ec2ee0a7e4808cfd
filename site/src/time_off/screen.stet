// The screen with everyone's balance of time off.
import avatar { Avatar }
import fields
import extra/data_table { column }
import ../layout { Layout }
import ../local_time
import ../rules/ledger { Lapse, earned_in, lapsed_in, taken_in }
import ../rules/name { Name }
import ../store
import ../words { duration }
import ./parts { Balance, Heading, describe_lapse }
import ./record_form { RecordButton }

view TimeOffScreen() at "/time-off" in Layout {
  <title>"Time off · Broken Nights Log"</title>
  <header>
    <Heading title="Time off"/>
    <RecordButton/>
  </header>
  <BalanceTable/>
  <p class="muted footnote">
    "Choose a person to see their statement. Time off that's booked stays out of the balance until its date. "
    "The " <a href="/policy">"policy"</a> " says when time off lapses."
  </p>
}

data Row {
  person: Name,
  earned: Int,
  taken: Int,
  lapsed: Int,
  balance: Int,
  booked: Int,
  next_lapse: Lapse?,
}

pub Row is fields.Fields

fn row_of(person: Name) -> Row {
  statement = store.statement_of(person)
  Row {
    person,
    earned: earned_in(statement.past),
    taken: taken_in(statement.past),
    lapsed: lapsed_in(statement.past),
    balance: statement.balance,
    booked: taken_in(statement.to_come),
    next_lapse: statement.next_lapse(),
  }
}

view BalanceTable() {
  live rows = store.people.map(person => row_of(person))

  // These widths fit the narrowest table that isn't cards, so it never has to scroll sideways.
  live columns = [
    column("person", "Person"),
    column("earned", "Earned", width: 95, cell_class: "wrap"),
    column("taken", "Taken", width: 95, cell_class: "wrap"),
    column("lapsed", "Lapsed", width: 95, cell_class: "wrap"),
    column("balance", "Balance", width: 120, cell_class: "wrap"),
    column("booked", "Booked", width: 95, cell_class: "wrap"),
    column("next_lapse.last_day", "Next to lapse", cell_class: "wrap"),
  ]
  live table = data_table.table(@rows, row => row.person, @columns, is_paged: false)

  <data_table.Table table={@table} label="Time off by person" class="in-pane balances">
    view cell(row, field) {
      match field {
        "person" => <a class="named row-link" href="/time-off/statement?person={row.person}">
          <Avatar name={row.person} aria-hidden="true"/><b>{row.person}</b>
        </a>
        "earned" => "{duration(row.earned)}"
        "taken" => "{duration(row.taken)}"
        "lapsed" => "{duration(row.lapsed)}"
        "balance" => <Balance minutes={row.balance}/>
        "booked" => "{duration(row.booked)}"
        else => "{describe_lapse(row.next_lapse)}"
      }
    }
  </data_table.Table>
}
