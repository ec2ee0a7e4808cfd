// The warning that saving a rota or a policy would discard later ones.
import locale
import time { Date }

pub view Discards(what: Str, dates: List<Date>) {
  if not dates.is_empty() {
    <p class="alert warning">
      "This discards {what} from {dates.map(date => locale.date(date)).join(" and ")}."
    </p>
  }
}
