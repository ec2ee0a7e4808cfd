// The stretch of the diary that the burden and the causes are worked out for.
import locale
import ./local_time
import ./rules/night { Night }
import ./rules/periods { Period }
import ./store

var period = Period.half_year

pub live nights: List<Night> = store.nights_on(@period.dates(store.diary, local_time.last_night))

pub view PeriodHeader(title: Str) {
  <header>
    <hgroup>
      <h1>{title}</h1>
      if @nights.first() is some(first) and @nights.last() is some(last) {
        <p>"{locale.date(first.date)} to {locale.date(last.date)}"</p>
      }
    </hgroup>
    <div class="segmented" role="group" aria-label="Period">
      for choice in Period.all {
        <button aria-pressed={choice == @period} on.click={@period = choice}>{choice.label}</button>
      }
    </div>
  </header>
}
