// The stretch of the diary that the burden and the causes are worked out for.
import locale
import ./local_time { shifted }
import ./rules/night { Night }
import ./store

table Period | label: Str | days: Int? {
  month      | "30 days"  | 30
  quarter    | "3 months" | 91
  half_year  | "6 months" | 182
  year       | "1 year"   | 365
  whole      | "All"      | none
}

var period = Period.half_year

// Tonight and the nights that are still to come aren't covered yet, so they're never counted.
pub live nights: List<Night> = {
  last = local_time.last_night
  begun = store.diary.first_date() else shifted(last, 1)
  first = if @period.days is some(days) { max(begun, shifted(last, 1 - days)) } else { begun }
  store.nights_on(first.through(last))
}

pub view PeriodHeader(title: Str) {
  <header>
    <hgroup>
      <h1>{title}</h1>
      if @nights.first() is some(first) and @nights.last() is some(last) {
        <p>"{locale.date(first.date)} to {locale.date(last.date)}"</p>
      }
    </hgroup>
    <div class="segmented" role="group" aria-label="Period">
      for choice in Period.all {
        <button aria-pressed={choice == @period} on.click={@period = choice}>{choice.label}</button>
      }
    </div>
  </header>
}
