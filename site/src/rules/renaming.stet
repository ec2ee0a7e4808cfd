// Corrects a name everywhere that the diary has it.
import ./diary { Diary }
import ./name { Name }

pub fn rename_person(edit diary: Diary, from: Name, to: Name) {
  for edit change in diary.rotas.changes {
    change.value.order = change.value.order.map(person => if person == from { to } else { person })
  }

  for _, edit person in diary.swaps {
    if person == from { person = to }
  }
}

// Giving a cause the name of another counts the two together from then on.
pub fn rename_cause(edit diary: Diary, from: Name, to: Name) {
  for _, edit logged in diary.log {
    for edit interruption in logged {
      if interruption.cause == from { interruption.cause = to }
    }
  }
}
