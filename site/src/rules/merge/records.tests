import ../fixtures { date, off, two_earnings }
import ./merge { MergePlan, merge_as_shown }

test "records arrive in this diary's spelling, even if they're outside the limits of a date" {
  (first, second) = (off("2027-02-25", 480), off("2027-02-26", 30))
  on_saturday = TimeOff { ..second, date: date("2027-02-27") }
  theirs = [TimeOff { ..first, person: "ANA" }, on_saturday, off("2027-02-25", 60, "ana")]
  expect record_differences([first, second], theirs)
    == [RecordDifference { mine: second, theirs: on_saturday }]
  choices = Choices.of([:record(second.id)], _ => true)
  expect merge_records([first, second], theirs, choices, ["Ana"])
    == [first, on_saturday, TimeOff { ..theirs[2], person: "Ana" }]
}

test "nothing is merged if a record's other version wasn't shown" {
  record = off("2027-02-25", 90)
  var mine = two_earnings([record])
  theirs = two_earnings([TimeOff { ..record, note: "Dentist" }, off("2027-02-26", 30)])
  expect not merge_as_shown(edit mine, MergePlan { theirs })
  expect mine.time_off == [record]
}
