// 23:00 to 07:00, with 15 minutes to fall asleep again and 45 for a gap to count as sleep.
const usual = Sleep { hours: Span { from: 660, to: 1140 }, settling: 15, shortest: 45 }

fn spans(pairs: [(Minute, Minute)]) -> List<Span> { pairs.map(((from, to)) => Span { from, to }) }

test "a quiet night is one stretch of rest" {
  expect measure(usual, [])
    == Rest { stretches: [usual.hours], longest: 480, lost: 0, on_incidents: 0 }
}

test "a gap of exactly the shortest sleep is rest, and one a minute shorter is merged away" {
  apart = measure(usual, spans([(800, 810), (870, 880)]))
  expect apart.stretches == spans([(660, 800), (825, 870), (895, 1140)])
  expect (apart.longest, apart.lost) == (245, 50)

  merged = measure(usual, spans([(800, 810), (869, 880)]))
  expect merged.stretches == spans([(660, 800), (895, 1140)])
  expect (merged.lost, merged.on_incidents) == (95, 21)
}

test "overlapping incidents count their shared minutes once, in whatever order they come" {
  rest = measure(usual, spans([(830, 860), (800, 840), (805, 810)]))
  expect (rest.on_incidents, rest.lost) == (60, 75)
}

test "a scrap of the night at either end isn't rest" {
  rest = measure(usual, spans([(680, 690), (1090, 1100)]))
  expect rest.stretches == spans([(705, 1090)])
}

test "an incident before bedtime costs only the settling that runs past it" {
  expect measure(usual, spans([(600, 645), (1140, 1200)])).lost == 0
  expect measure(usual, spans([(600, 655)])).lost == 10
}

test "an incident that lasts all night leaves no rest" {
  expect measure(usual, spans([(600, 1200)]))
    == Rest { stretches: [], longest: 0, lost: 480, on_incidents: 480 }
}

type Start = Int where 600 <= it <= 1200
type Length = Int where 1 <= it <= 90

// The model sorts the incidents and merges neighbours, where the code goes minute by minute.
test "rest matches a model that merges sorted incidents" (
  drawn: List<(Start, Length)>,
  settling: Settling,
  shortest: ShortestSleep,
) {
  incidents = drawn.map(((from, length)) => Span { from, to: from + length })
  var expected = List<Span>(), free_from = 660
  for incident in incidents.sorted_by(it => it.from) + [Span { from: 1140, to: 1141 }] {
    free_to = min(incident.from, 1140)
    if free_to - free_from >= shortest { expected.push(Span { from: free_from, to: free_to }) }
    free_from = max(free_from, incident.to + settling)
  }

  rest = measure(Sleep { ..usual, settling, shortest }, incidents)
  expect rest.stretches == expected
  expect rest.lost == 480 - expected.sum(it => it.length())
}
