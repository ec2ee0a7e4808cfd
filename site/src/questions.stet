// A question or an Undo can outlast its screen, and so be answered after a real diary has taken the
// sample's place, or the reverse. Screens ask only through here, where that's noticed.
import widgets/dialog
import widgets/toasts
import ./store

pub type Answer =
  | yes
  | no
  | too_late  // It was a yes, but about the diary that has gone.

pub fn confirm(title: Str, accept: Str, detail: Str = "") -> Answer {
  was_sample = store.diary.is_sample
  is_yes = await dialog.confirm(title, detail: detail, accept: accept, is_destructive: true)
  answer(is_yes, was_sample)
}

// `make_change` returns the message to show. It's called here since making a change may be how this
// tab first finds that the sample has gone.
pub fn offer_undo(make_change: fn() -> Text) -> Answer {
  was_sample = store.diary.is_sample
  is_yes = await toasts.show_with_button(make_change(), "Undo")
  answer(is_yes, was_sample)
}

fn answer(is_yes: Bool, was_sample: Bool) -> Answer {
  if not is_yes { :no } else if store.diary.is_sample == was_sample { :yes } else { :too_late }
}
