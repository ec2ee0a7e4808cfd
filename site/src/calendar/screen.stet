// A month of nights, with who has each one and how it went.
import icons { Icon }
import locale
import time { YearMonth }
import ../layout { Layout }
import ../local_time { shifted }
import ../night/scale { Scale }
import ../rules/night { Grade, Night }
import ../rules/phases { bands }
import ../store
import ../words { duration, short_date }

view CalendarScreen(month: YearMonth? = none) at "/calendar" in Layout {
  live shown = month else local_time.current_night.year_month()
  live first = @shown.first_day()
  live nights = store.nights_on(@first.through(@shown.last_day()))

  <title>"Calendar · Broken Nights Log"</title>
  <header>
    <hgroup>
      <h1>{locale.date(@first, :month_and_year)}</h1>
      <p>"Open a night to log or swap it."</p>
    </hgroup>
    <div class="row">
      <a
        class="button icon"
        href="/calendar?month={@shown.plus_months(-1) else @shown}"
        aria-label="Previous month"
      >
        <Icon name={icons.chevron_left}/>
      </a>
      <a
        class="button icon"
        href="/calendar?month={@shown.plus_months(1) else @shown}"
        aria-label="Next month"
      >
        <Icon name={icons.chevron_right}/>
      </a>
    </div>
  </header>
  <div class="month">
    for day in 0..7 {
      <span class="weekday" aria-hidden="true">
        {locale.date(shifted(@first.monday(), day), :short_weekday)}
      </span>
    }
    for _ in 1..@first.weekday() { <span></span> }
    for night in @nights { <Cell night={night}/> }
  </div>
  <p class="legend">
    <span><i class="grade-disturbed"></i>{Grade.disturbed.label}</span>
    <span><i class="grade-bad"></i>{Grade.bad.label}</span>
    <span><Icon name={icons.arrow_left_right}/>" Swapped"</span>
    <span>
      "The strip is the night itself"
      <span class="wide-only">", and the figure is its longest rest"</span> "."
    </span>
  </p>
}

view Cell(night: Night) {
  live outcome = if night.date <= local_time.current_night and night.is_recorded() {
    some(night.assess())
  } else {
    none
  }

  live scale = Scale { shown: night.sleep().hours }

  <a
    class="cell"
    href="/?night={night.date}"
    data-grade={@outcome?.grade}
    aria-current={if night.date == local_time.current_night { "date" }}
    aria-label={describe(night, @outcome?.grade)}
  >
    <span class="day">
      "{night.date.day}" if night.is_swapped() { <Icon name={icons.arrow_left_right}/> }
    </span>
    <b>{night.covered_by else ""}</b>
    if @outcome is some(past) {
      <small>{duration(past.rest.longest)}</small>
      <span class="strip">
        for i, band in bands(night) key i {
          <i class="phase-{band.phase.name}" style.width="{@scale.width(band.span.length())}%"></i>
        }
      </span>
    }
  </a>
}

fn describe(night: Night, grade: Grade?) -> Text {
  swapped = if night.is_swapped() { ", swapped" } else { "" }
  how = if grade is some(known) { ", {known.name}" } else { "" }
  "{short_date(night.date)}: {night.covered_by else "nobody"}{swapped}{how}"
}
