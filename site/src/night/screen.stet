// The screen for one night.
import icons { Icon }
import locale
import time { Date }
import widgets/toasts
import ../layout { Layout }
import ../local_time { shifted }
import ../rules/entry { Entry }
import ../rules/night { Interruption, Night }
import ../rules/span { Span }
import ../store
import ../words { short_date }
import ./cover { Cover }
import ./entry_form { EntryForm }
import ./interruptions { Interruptions }
import ./timeline { Timeline }
import ./verdict { Verdict }
import ./working { Working }

// What's typed outlasts the screen, so an entry that was begun on the wrong night isn't lost.
var entry = Entry {}

view NightScreen(night: Date? = none) at "/" in Layout {
  live date = night else local_time.current_night

  <NightPage key={@date} date={@date}/>
}

view NightPage(date: Date) {
  live night = store.night_on(date)

  <title>"{heading(date)} · Broken Nights Log"</title>
  <header>
    <hgroup>
      <h1>{heading(date)}</h1>
      <p>"{short_date(date)} to {short_date(shifted(date, 1))}"</p>
    </hgroup>
    <div class="row">
      <Cover night={@night}/>
      <a class="button icon" href="/?night={shifted(date, -1)}" aria-label="Previous night">
        <Icon name={icons.chevron_left}/>
      </a>
      <a class="button icon" href="/?night={shifted(date, 1)}" aria-label="Next night">
        <Icon name={icons.chevron_right}/>
      </a>
    </div>
  </header>
  if date > local_time.current_night {
    <p class="sky dark waiting">"This night hasn't begun."</p>
  } else if not @night.is_recorded() {
    <p class="sky dark waiting">"Nobody was on the rota for this night."</p>
  } else {
    <Report night={@night}/>
  }
}

view Report(night: Night) {
  live outcome = night.assess()

  fn log(interruption: Interruption) {
    store.save_interruption(night.date, interruption)
    @entry = Entry {}
    Window.focus("new-at")
  }

  fn pick(span: Span) {
    if @entry.set_span(span, night.clocks) {
      Window.focus("new-cause")
    } else {
      toasts.show("That's after noon, so it belongs to the next night.", kind: :warning)
    }
  }

  <div class="sky dark">
    <Verdict night={night} outcome={@outcome}/>
    <Timeline
      night={night}
      rest={@outcome.rest}
      can_pick={true}
      draft={@entry.span(night.clocks)}
      on.pick={pick(value)}
    />
  </div>
  <div class="panels">
    <section class="card stack">
      <h2>"Log an interruption"</h2>
      <p class="muted footnote">"Type the times, or drag along the night above."</p>
      <EntryForm prefix="new" night={night} entry={edit @entry} on.done={log(value)}>
        <button class="primary">"Log it"</button>
      </EntryForm>
    </section>
    <section class="card stack">
      <h2>"Interruptions"</h2>
      <Interruptions night={night} rest={@outcome.rest}/>
    </section>
    <section class="card stack">
      <h2>"How it's worked out"</h2>
      <Working night={night} outcome={@outcome}/>
    </section>
  </div>
}

fn heading(date: Date) -> Text {
  if date == local_time.today { return "Tonight" }
  if date == local_time.last_night { return "Last night" }
  "{locale.date(date, :weekday)} night"
}
