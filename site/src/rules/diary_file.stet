// Reads a diary from a file. These checks aren't on the type, since a diary that's already saved in
// a browser has to open even if it fails them.
import json
import ./diary { Diary }
import ./night { Interruption }

// There's a rota for Team to change, and an id picks out just one of a night's interruptions, or
// just one record of time off.
spec fn is_sound(diary: Diary) -> Bool {
  diary.rotas.by_date.size > 0
    and (every it in diary.time_off { diary.time_off.count(other => other.id == it.id) == 1 })
    and every _, logged in diary.log {
      every it in logged { logged.count(other => other.id == it.id) == 1 }
    }
}

pub fn read_diary_file(text: Str) -> Diary? {
  claim if result is some(diary) { is_sound(diary) }
  claim if json.try_decode<Diary>(text) is some(diary) and is_sound(diary) {
    identical(result, some(diary))
  }

  diary = try json.try_decode<Diary>(text)
  if diary.rotas.by_date.is_empty() or diary.log.any((_, logged) => repeats_an_id(logged)) {
    return none
  }

  records = diary.time_off
  if records.any(it => records.count(other => other.id == it.id) > 1) { return none }
  diary
}

fn repeats_an_id(logged: [Interruption]) -> Bool {
  logged.any(it => logged.count(other => other.id == it.id) > 1)
}
