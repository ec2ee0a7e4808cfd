// The screen that shows who keeps getting the bad nights.
import avatar { Avatar }
import fields
import extra/data_table { column }
import ../layout { Layout }
import ../period { PeriodHeader }
import ../rules/burden { Burden, burdens }
import ../rules/standout { find_standout }
import ../share { Share }
import ../words { duration, percent }
import ./strips { Strips }

view BurdenScreen() at "/burden" in Layout {
  live ranked = burdens(period.nights)

  <title>"Burden · Broken Nights Log"</title>
  <PeriodHeader title="Burden"/>
  if @ranked.is_empty() {
    <p class="sky dark waiting">"Nobody has covered a night in this period."</p>
  } else {
    <div class="sky dark">
      <Headline ranked={@ranked}/>
      <Strips people={@ranked.map(burden => burden.person)} nights={period.nights}/>
    </div>
    <BurdenTable ranked={@ranked}/>
    <p class="muted footnote">
      "A night is bad when its longest rest is shorter than the policy asks for. "
      "It counts for whoever really covered it, and as quiet if nothing was logged."
    </p>
  }
}

view Headline(ranked: List<Burden>) {
  live bad = ranked.sum(burden => burden.bad)
  live nights = ranked.sum(burden => burden.nights)

  <hgroup class="headline">
    if find_standout(ranked) is some(found) {
      worst = found.burden
      <h2><strong>{worst.person}</strong> " keeps getting the bad nights"</h2>
      <p>
        "{worst.bad} of {worst.nights} nights covered were bad. That's {percent(worst.bad, worst.nights)}, "
        "against {percent(found.others_bad, found.others_nights)} for everyone else."
      </p>
    } else {
      <h2>
        if @bad == 0 { "Nobody has had a bad night" } else { "Nobody stands out so far" }
      </h2>
      <p>"{@bad.with_noun("bad night", "bad nights")} in {@nights} covered."</p>
    }
  </hgroup>
}

data Row { burden: Burden, bad_share: Int, lost_per_night: Int }
pub Row is fields.Fields

view BurdenTable(ranked: List<Burden>) {
  live rows = ranked.map(burden => Row {
    burden,
    bad_share: burden.bad_per_million(),
    lost_per_night: burden.lost_per_night(),
  })

  live columns = [
    column("burden.person", "Person"),
    column("bad_share", "Share of bad nights", width: 185),
    column("burden.bad", "Bad", width: 70),
    column("burden.nights", "Covered", width: 100),
    column("burden.swapped_in", "By swap", width: 100),
    column("lost_per_night", "Lost a night", width: 125),
    column("burden.time_off", "Time off", width: 100),
  ]
  live table = data_table.table(@rows, row => row.burden.person, @columns, is_paged: false)

  <data_table.Table table={@table} label="Burden by person" class="in-pane">
    view cell(row, field) {
      burden = row.burden
      match field {
        "burden.person" => <span class="named">
          <Avatar name={burden.person} aria-hidden="true"/><b>{burden.person}</b>
        </span>
        "bad_share" => <Share part={burden.bad} whole={burden.nights}/>
        "lost_per_night" => "{duration(row.lost_per_night)}"
        "burden.time_off" => "{duration(burden.time_off)}"
        else => "{@table.cell_text(row, field)}"
      }
    }
  </data_table.Table>
}
