// Each change to the diary as a value, so that one that couldn't be saved can be made again.
import time { Date }
import ./diary { Diary }
import ./first_night { move_first_night }
import ./merge/merge { MergePlan, merge_as_shown }
import ./name { Name }
import ./night { Interruption }
import ./policy { Policy }
import ./renaming { rename_cause, rename_person }
import ./rota { Rota }
import ./swap { Swap }
import ./time_off { RecordMistake, TimeOff, remove_time_off, save_time_off }

pub type Change =
  | save_interruption(Date, Interruption)
  | remove_interruption(Date, id: Text)
  | save_time_off(TimeOff, today: Date)
  | remove_time_off(id: Text)
  | swap(Swap)
  | set_policy(from: Date, Policy, agreed: List<Date>)
  | set_rota(from: Date, Rota)
  | move_first_night(Date)
  | rename_person(from: Name, to: Name)
  | rename_cause(from: Name, to: Name)
  | merge(MergePlan)
  | replace_sample(Diary)
  | replace(Diary)

// There's one case for each change that can be refused.
pub type Refused =
  | bad_record(RecordMistake)
  | later_terms               // The policy would discard terms that weren't agreed to.
  | interrupted(night: Date)  // An earlier night than the new first one has an interruption.
  | rota_mates                // A rota has both names, so they're two people.
  | list_out_of_date          // The merge's dialog didn't list what differs now.
  | already_started           // The diary is no longer the sample.

pub fn Change.can_be_refused(self) -> Bool {
  match self {
    :save_time_off(_, _) | :set_policy(_, _, _) | :move_first_night(_) => true
    :rename_person(_, _) | :merge(_) | :replace_sample(_) => true
    else => false
  }
}

pub fn Change.apply(self, edit diary: Diary) fails Refused {
  claim if fails { @can_be_refused() and identical(diary, old diary) }

  match self {
    :save_interruption(date, interruption) => diary.save(date, interruption)
    :remove_interruption(date, id) => diary.remove(date, id)
    :save_time_off(record, today) => save_time_off(edit diary, record, today) catch why {
      fail Refused.bad_record(why)
    }
    :remove_time_off(id) => remove_time_off(edit diary, id)
    :swap(agreed) => agreed.apply(edit diary)
    :set_policy(from, policy, agreed) => if not diary.set_policy_as_agreed(from, policy, agreed) {
      fail Refused.later_terms
    }
    :set_rota(from, rota) => diary.set_rota(from, rota)
    :move_first_night(first) => move_first_night(edit diary, first) catch why {
      fail Refused.interrupted(why.night)
    }
    :rename_person(from, to) => if not rename_person(edit diary, from, to) {
      fail Refused.rota_mates
    }
    :rename_cause(from, to) => rename_cause(edit diary, from, to)
    :merge(plan) => if not merge_as_shown(edit diary, plan) { fail Refused.list_out_of_date }
    :replace_sample(own) => {
      if not diary.is_sample { fail Refused.already_started }
      diary = own
    }
    :replace(other) => diary = other
  }
}
