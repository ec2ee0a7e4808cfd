// One person's bookings, and then all that they've earned, taken and lost, newest first.
import fields
import icons { Icon }
import locale
import extra/data_table { column }
import ../layout { Layout }
import ../questions
import ../rules/ledger { Line, Statement, earned_in, lapsed_in, taken_in }
import ../rules/name { Name }
import ../rules/time_off { Draft, TimeOff }
import ../store
import ../words { duration, short_date }
import ./parts { Balance, Heading, describe_lapse }
import ./record_form { RecordButton, RecordDialog }

// A name can be anything, even "..", so it goes in the query and not in the path.
view StatementScreen(person: Text = "") at "/time-off/statement" in Layout {
  live known = store.people.first_where(name => name == person)
  live title = if @known is none { "Time off" } else { "{person}'s time off" }

  <title>"{@title} · Broken Nights Log"</title>
  <header>
    <Heading title={@title}/>
    <div class="row">
      <a class="button" href="/time-off"><Icon name={icons.chevron_left}/>"Everyone"</a>
      <RecordButton person={@known else ""}/>
    </div>
  </header>
  if @known is some(name) {
    <Report key={name} person={name}/>
  } else {
    <p class="empty">"Nobody of that name is in the diary."</p>
  }
}

view Report(person: Name) {
  live statement = store.statement_of(person)

  <dl class="sky dark totals">
    <div><dt>"Earned"</dt><dd>{duration(earned_in(@statement.past))}</dd></div>
    <div><dt>"Taken"</dt><dd>{duration(taken_in(@statement.past))}</dd></div>
    <div><dt>"Lapsed"</dt><dd>{duration(lapsed_in(@statement.past))}</dd></div>
    <div><dt>"Balance"</dt><dd><Balance minutes={@statement.balance}/></dd></div>
    <div><dt>"Booked"</dt><dd>{duration(taken_in(@statement.to_come))}</dd></div>
    <div><dt>"Next to lapse"</dt><dd>{describe_lapse(@statement.next_lapse())}</dd></div>
  </dl>
  <Lines statement={@statement}/>
}

data Row { line: Line, is_booked: Bool }
pub Row is fields.Fields

fn Row.id(self) -> Text {
  match @line.kind {
    :lapsed => "lapsed {@line.date}"
    :earned(night) => "earned {night}"
    :over_limit(_) => "over the limit {@line.date}"
    :taken(record) => "taken {record.id}"
  }
}

fn rows_of(statement: Statement) -> List<Row> {
  past = statement.past.map(line => Row { line, is_booked: false })
  bookings = statement.to_come.filter(line => line.kind is :taken(_))
  (past + bookings.map(line => Row { line, is_booked: true })).reversed()
}

// Each balance follows from the line below it, so the lines can't be sorted.
view Lines(statement: Statement) {
  var editing: TimeOff? = none
  live rows = rows_of(statement)
  live columns = [
    column("date", "Date", width: 140, has_data: false),
    column("what", "What", cell_class: "wrap", has_data: false),
    column("amount", "Amount", width: 110, numeric: true, has_data: false),
    column("balance", "Balance", numeric: true, has_data: false),
    data_table.actions_column("Edit or remove", width: 96),
  ]
  live table = data_table.table(@rows, row => row.id(), @columns)

  <data_table.Table
    table={@table}
    label="Statement"
    empty="No time off has been earned, taken or booked."
    class="in-pane"
  >
    view cell(row, field) {
      line = row.line
      match field {
        "date" => "{locale.date(line.date)}"
        "what" => <What row={row}/>
        "amount" => "{if line.kind is :earned(_) { "+" } else { "−" }}{duration(line.minutes)}"
        "actions" => if line.kind is :taken(record) {
          <Buttons record={record} on.edit={@editing = record}/>
        }
        else => if not row.is_booked { <Balance minutes={line.balance}/> }
      }
    }
  </data_table.Table>
  if not @rows.is_empty() { <data_table.Footer table={@table}/> }
  if @editing is some(record) {
    <RecordDialog
      key={record.id}
      title="Edit the time off"
      initial={draft_of(record)}
      on.close={@editing = none}
    />
  }
}

fn draft_of(it: TimeOff) -> Draft {
  Draft { id: it.id, person: it.person, date: it.date, length: duration(it.minutes), note: it.note }
}

view Buttons(record: TimeOff, on.edit) {
  <span class="record-buttons">
    <button
      class="ghost icon small"
      aria-label="Edit {describe(record)}"
      data-tip="Edit"
      on.click={on.edit()}
    >
      <Icon name={icons.pencil}/>
    </button>
    <button
      class="ghost icon small"
      aria-label="Remove {describe(record)}"
      data-tip="Remove"
      on.click={await remove(record)}
    >
      <Icon name={icons.trash}/>
    </button>
  </span>
}

fn describe(record: TimeOff) -> Text { "{duration(record.minutes)} on {locale.date(record.date)}" }

// It asks first and has no Undo, which could put a record back on a date that has since been
// filled.
fn remove(record: TimeOff) {
  name = "{record.person}'s {describe(record)}"
  if await questions.confirm("Remove {name}?", "Remove it") == :yes {
    store.remove_time_off(record.id)
    store.announce("Removed {name}.")
  }
}

view What(row: Row) {
  <span class="what">
    match row.line.kind {
      :lapsed => "Lapsed"
      :earned(night) => <a href="/?night={night}">"Earned on the night of {short_date(night)}"</a>
      :over_limit(limit) => "Lapsed: over the limit of {duration(limit)}"
      :taken(record) => {
        if row.is_booked { "Booked" } else { "Taken" }
        if not record.note.is_empty() { ": " <i>{record.note}</i> }
      }
    }
  </span>
}
