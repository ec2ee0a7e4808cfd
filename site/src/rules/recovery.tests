import ./clock { at }
import ./policy { standard }

fn toll(lost: Minute = 0, shortfall: Minute = 0, overrun: Minute = 0) -> Toll {
  Toll { lost, shortfall, overrun }
}

test "no toll means the usual start and no time off" {
  expect recover(standard, toll()) == Recovery { delay: 0, morning: :start(at(9)), time_off: 0 }
}

test "the start is put off by the largest toll, and not by their sum" {
  expect recover(standard, toll(lost: 50, shortfall: 20)).morning == :start(at(10))
  expect recover(standard, toll(lost: 20, shortfall: 61)).morning == :start(at(10, 15))
  expect recover(standard, toll(lost: 20, shortfall: 30, overrun: 90)).morning == :start(at(10, 30))
}

test "a start after the latest one is a day off" {
  expect recover(standard, toll(lost: 240)).morning == :start(at(13))
  expect recover(standard, toll(lost: 241)).morning == :day_off
}

test "time off is a share of the lost rest, with a floor, rounded up" {
  generous = Policy { ..standard, time_off_percent: 150, step: 1 }
  expect recover(standard, toll(lost: 1)).time_off == 30
  expect recover(standard, toll(lost: 46)).time_off == 60
  expect recover(generous, toll(lost: 45)).time_off == 68
}
