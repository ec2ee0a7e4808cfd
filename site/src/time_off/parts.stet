// What the list of balances and a person's statement both show.
import locale
import ../local_time
import ../rules/ledger { Lapse }
import ../words { duration }

pub view Heading(title: Str) {
  <hgroup class="as-of">
    <h1>{title}</h1>
    <p>"As of today, {locale.date(local_time.today)}"</p>
  </hgroup>
}

pub view Balance(minutes: Int) {
  <b class="balance" class.danger={minutes < 0}>
    if minutes < 0 { "{duration(-minutes)} overdrawn" } else { "{duration(minutes)}" }
  </b>
}

pub fn describe_lapse(next: Lapse?) -> Text {
  lapse = next else return "Nothing"
  "{duration(lapse.minutes)}, last day {locale.date(lapse.last_day)}"
}
