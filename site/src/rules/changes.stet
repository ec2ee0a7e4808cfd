// Each change to the diary as a value, so that one that couldn't be saved can be made again.
import time { Date }
import ./diary { Diary }
import ./merge/merge { MergePlan, merge_as_shown }
import ./first_night { Interrupted, move_first_night }
import ./name { Name }
import ./night { Interruption }
import ./policy { Policy }
import ./renaming { rename_cause, rename_person }
import ./rota { Rota }
import ./swap { Swap }
import ./time_off { RecordMistake, TimeOff, remove_time_off, save_time_off }

pub type Change =
  | save_interruption(Date, Interruption)
  | remove_interruption(Date, id: Text)
  | save_time_off(TimeOff, today: Date)
  | remove_time_off(id: Text)
  | swap(Swap)
  | set_policy(from: Date, Policy, agreed: List<Date>)
  | set_rota(from: Date, Rota)
  | move_first_night(Date)
  | rename_person(from: Name, to: Name)
  | rename_cause(from: Name, to: Name)
  | merge(MergePlan)
  | replace_sample(Diary)
  | replace(Diary)

pub type Refused = record(RecordMistake) | first_night(Interrupted) | out_of_date

pub fn Change.apply(self, edit diary: Diary) {
  claim if fails { identical(diary, old diary) }

  match self {
    :save_interruption(date, interruption) => diary.save(date, interruption)
    :remove_interruption(date, id) => diary.remove(date, id)
    :save_time_off(record, today) => save_time_off(edit diary, record, today) catch why {
      fail Refused.record(why)
    }
    :remove_time_off(id) => remove_time_off(edit diary, id)
    :swap(agreed) => agreed.apply(edit diary)
    :set_policy(from, policy, agreed) => insist(diary.set_policy_as_agreed(from, policy, agreed))
    :set_rota(from, rota) => diary.set_rota(from, rota)
    :move_first_night(first) => move_first_night(edit diary, first) catch why {
      fail Refused.first_night(why)
    }
    :rename_person(from, to) => insist(rename_person(edit diary, from, to))
    :rename_cause(from, to) => rename_cause(edit diary, from, to)
    :merge(plan) => insist(merge_as_shown(edit diary, plan))
    :replace_sample(own) => {
      insist(diary.is_sample)
      diary = own
    }
    :replace(other) => diary = other
  }
}

fn insist(is_up_to_date: Bool) {
  if not is_up_to_date { fail Refused.out_of_date }
}
