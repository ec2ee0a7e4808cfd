// The warning that saving a rota or a policy would discard later ones.
import time { Date }
import ./words { date_list }

pub view Discards(what: Str, dates: List<Date>) {
  if not dates.is_empty() {
    <p class="alert warning">"This discards {what} from {date_list(dates)}."</p>
  }
}
