// The screen for one night.
import icons { Icon }
import locale
import time { Date }
import ../layout { Layout }
import ../local_time { shifted }
import ../store
import ../words { short_date }
import ./timeline { Timeline }
import ./verdict { Verdict }

view NightScreen(night: Date? = none) at "/" in Layout {
  live date = night else local_time.current_night

  <NightPage key={@date} date={@date}/>
}

view NightPage(date: Date) {
  live night = store.night_on(date)
  live outcome = @night.assess()

  <title>"{heading(date)} · Broken Nights Log"</title>
  <header>
    <hgroup>
      <h1>{heading(date)}</h1>
      <p>"{short_date(date)} to {short_date(shifted(date, 1))}"</p>
    </hgroup>
    <div class="row">
      <a class="button icon" href="/?night={shifted(date, -1)}" aria-label="Previous night">
        <Icon name={icons.chevron_left}/>
      </a>
      <a class="button icon" href="/?night={shifted(date, 1)}" aria-label="Next night">
        <Icon name={icons.chevron_right}/>
      </a>
    </div>
  </header>
  <div class="sky dark">
    <Verdict night={@night} outcome={@outcome}/>
    <Timeline night={@night} rest={@outcome.rest}/>
  </div>
}

fn heading(date: Date) -> Text {
  if date == local_time.today { return "Tonight" }
  if date == local_time.last_night { return "Last night" }
  "{locale.date(date, :weekday)} night"
}
