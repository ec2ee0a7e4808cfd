import ./fixtures { date }

test "time taken uses what lapses soonest, and what never lapses last" {
  var account = Account()
  account.earn(60, none)
  account.earn(60, date("2027-03-20"))
  account.earn(60, date("2027-03-10"))
  account.spend(80)
  expect account.lapse(date("2027-03-20")) == 0
  expect account.lapse(date("2027-03-21")) == 40
  expect account.balance() == 60
}

test "an earning first repays what's overdrawn, and only its remainder lapses" {
  var account = Account()
  account.spend(100)
  account.earn(60, date("2027-03-10"))
  expect account.lapse(date("2027-03-11")) == 0
  expect account.balance() == -40
  account.earn(60, date("2027-03-20"))
  expect account.lapse(date("2027-03-21")) == 20
  expect account.balance() == 0
}

// What lapses just after each of March 10, 20 and 30.
fn lapses(edit account: Account) -> List<Int> {
  ["2027-03-11", "2027-03-21", "2027-03-31"].map(on => account.lapse(date(on)))
}

test "what's over the limit comes out of the earning, if the older time lasts longer" {
  var account = Account()
  account.earn(120, date("2027-03-30"))
  expect account.earn_up_to(150, 60, date("2027-03-20")) == 30
  expect account.earn_up_to(60, 45, date("2027-03-10")) == 45
  expect lapses(edit account) == [0, 30, 120]
}

test "older time that lapses sooner goes in the earning's place" {
  var account = Account()
  account.earn(120, date("2027-03-10"))
  expect account.earn_up_to(150, 60, date("2027-03-20")) == 30
  expect lapses(edit account) == [90, 60, 0]
}

test "a balance above the limit has no more than the limit renewed" {
  var account = Account()
  account.earn(300, date("2027-03-10"))
  expect account.earn_up_to(60, 120, date("2027-03-20")) == 120
  expect account.earn_up_to(60, 45, none) == 45
  expect lapses(edit account) == [240, 15, 0]
  expect account.balance() == 45
}
