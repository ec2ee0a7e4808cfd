import ./fixtures { date }

test "time taken uses what lapses soonest, and what never lapses last" {
  var account = Account()
  account.earn(60, none)
  account.earn(60, date("2027-03-20"))
  account.earn(60, date("2027-03-10"))
  account.spend(80)
  expect account.lapse(date("2027-03-20")) == 0
  expect account.lapse(date("2027-03-21")) == 40
  expect account.balance() == 60
}

test "an earning first repays what's overdrawn, and only its remainder lapses" {
  var account = Account()
  account.spend(100)
  account.earn(60, date("2027-03-10"))
  expect account.lapse(date("2027-03-11")) == 0
  expect account.balance() == -40
  account.earn(60, date("2027-03-20"))
  expect account.lapse(date("2027-03-21")) == 20
  expect account.balance() == 0
}
