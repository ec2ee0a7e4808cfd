fn standout(records: [(Int, Int)]) -> Text? {
  ranked = List.filled_by(records.size, i => Burden {
    person: "{i}",
    bad: records[i].0,
    nights: records[i].1,
  })

  find_standout(ranked)?.burden.person
}

test "someone stands out only by a clear margin, over enough nights" {
  expect standout([(3, 10), (2, 10)]) == "0"
  expect standout([(3, 11), (2, 10)]) is none
  expect standout([(4, 4), (0, 20)]) is none
  expect standout([(1, 5), (0, 20)]) is none
  expect standout([(5, 10), (0, 4)]) is none
  expect standout([(1, 1), (5, 10), (0, 10)]) == "1"
  expect standout([]) is none
}

// The first person's 3 in 5 isn't half as high again as the others' 50 in 110. But the second's 50
// in 100 is well over the others' 3 in 15.
test "someone stands out even when a person with a higher share doesn't" {
  expect standout([(3, 5), (50, 100), (0, 10)]) == "1"
}

test "of two who stand out, the one who is ranked first is named" {
  expect standout([(5, 10), (4, 10), (0, 40)]) == "0"
}
