// The screen that shows which problems cost the most rest.
import locale
import extra/data_table { column }
import ../layout { Layout }
import ../period { PeriodHeader }
import ../rename { RenameButton }
import ../rules/causes { Cause, causes, costliest_recurring }
import ../share { Share }
import ../store
import ../words { duration, percent }
import ./strikes { Strikes }

const most_drawn = 6

view CausesScreen() at "/causes" in Layout {
  live ranked = causes(period.nights)
  live total = @ranked.sum(cause => cause.lost)

  <title>"Causes · Broken Nights Log"</title>
  <PeriodHeader title="Causes"/>
  if @ranked.is_empty() {
    <p class="sky dark waiting">"Nothing has woken anyone in this period."</p>
  } else {
    <div class="sky dark">
      <Headline ranked={@ranked} total={@total}/>
      <Strikes
        names={@ranked[..min(most_drawn, @ranked.size)].map(cause => cause.name)}
        nights={period.nights}
      />
    </div>
    <CauseTable ranked={@ranked} total={@total}/>
    <p class="muted footnote">
      "Each lost minute is charged once. An overlap goes to the problem that came first, "
      "and a gap too short for sleep goes to the one that cut it short."
    </p>
  }
}

view Headline(ranked: List<Cause>, total: Int) {
  <hgroup class="headline">
    if costliest_recurring(ranked) is some(worst) {
      <h2>"Fix " <strong>"“{worst.name}”"</strong> " first"</h2>
      <p>
        "No other recurring problem costs more rest. It took {duration(worst.lost)} over {worst.nights} nights, "
        "which is {percent(worst.lost, total)} of the {duration(total)} that was lost."
      </p>
    } else {
      <h2>"No recurring problem has cost any rest"</h2>
      <p>"{duration(total)} of rest was lost in all."</p>
    }
  </hgroup>
}

view CauseTable(ranked: List<Cause>, total: Int) {
  live columns = [
    column("name", "Cause", cell_class: "wrap"),
    column("share", "Share of lost rest", width: 185, numeric: true, has_data: false),
    column("lost", "Rest lost", width: 110),
    column("nights", "Nights", width: 90),
    column("times", "Times", width: 85),
    column("last_seen", "Last seen", width: 130, numeric: true),
    data_table.actions_column("Rename"),
  ]
  live table = data_table.table(ranked, cause => cause.name, @columns, is_paged: false)

  <data_table.Table table={@table} label="Rest lost by cause" class="in-pane">
    view cell(cause, field) {
      match field {
        "name" => <span class="named">
          <b>{cause.name}</b> if not cause.is_recurring() { <span class="badge">"one night"</span> }
        </span>
        "share" => <Share part={cause.lost} whole={total}/>
        "lost" => "{duration(cause.lost)}"
        "last_seen" => <a href="/?night={cause.last_seen}">{locale.date(cause.last_seen)}</a>
        "actions" => <RenameButton
          key={cause.name}
          name={cause.name}
          all={store.causes}
          on.rename={store.rename_cause(cause.name, value)}
        />
        else => "{@table.cell_text(cause, field)}"
      }
    }
  </data_table.Table>
}
