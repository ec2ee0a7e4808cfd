// The message that names the unsaved changes that lost to another tab's save.
import locale
import widgets/toasts
import ./rules/changes { Change }
import ./words { date_range }

const most_listed = 5

pub fn report_dropped(dropped: [Change]) {
  if dropped.is_empty() { return }
  count = dropped.size.with_noun("unsaved change was", "unsaved changes were")
  listed = dropped[..min(most_listed, dropped.size)].map(describe).join("; ")
  more = if dropped.size > most_listed { "; and {dropped.size - most_listed} more" } else { "" }
  toasts.show(
    "{count} dropped, to keep what another tab saved: {listed}{more}.",
    kind: :error,
    duration: 0s,
  )
}

fn describe(change: Change) -> Text {
  match change {
    :save_interruption(date, it) => "{it.cause} at {it.at} on the night of {locale.date(date)}"
    :remove_interruption(date, _) => "removing an entry from the night of {locale.date(date)}"
    :save_time_off(record, _) => "{record.person}'s time off on {locale.date(record.date)}"
    :remove_time_off(_) => "removing a record of time off"
    :swap(agreed) => "giving {date_range(agreed.given)} to {agreed.taker}"
    :set_policy(_, _, _) => "the policy"
    :set_rota(from, _) => "the rota from {locale.date(from)}"
    :move_first_night(_) => "moving the first night"
    :rename_person(from, to) | :rename_cause(from, to) => "renaming {from} to {to}"
    :merge(_) => "merging a file"
    :replace_sample(_) => "starting your own diary"
    :replace(other) => if other.is_sample { "erasing the diary" } else { "replacing the diary" }
  }
}
