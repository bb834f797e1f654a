const policy = Policy { failures_needed: 3, retry_delay: 10m, recheck_delay: 24h }
const not_found: Outcome = :failed(:status(404))

fn minute(count: Int) -> Moment { Moment.epoch() + 1m * count }

fn after(checks: [(Int, Outcome)]) -> History {
  var history = History.new()
  for (at, outcome) in checks { history.record(outcome, minute(at), policy) }
  history
}

fn failing_at(minutes: [Int]) -> History { after(minutes.map(at => (at, not_found))) }

test "a link is broken at its third separated failure" {
  expect failing_at([0, 10]).finding(policy) is none
  expect failing_at([0, 10, 20]).finding(policy) == :broken(:status(404))
  expect failing_at([0, 10, 20, 21, 5000]).finding(policy) == :broken(:status(404))
}

test "failures that are too close, at one moment or out of order count once" {
  expect failing_at([0, 9, 10, 19]).finding(policy) is none
  expect failing_at([0, 0, 0]).finding(policy) is none
  expect failing_at([20, 10, 0]).finding(policy) is none
}

test "one success starts the count again" {
  history = after([(0, not_found), (10, not_found), (20, :works), (30, not_found), (40, not_found)])
  expect history.finding(policy) is none
}

test "an inconclusive or throttled check neither counts nor clears" {
  unknown = each(Outcome.inconclusive, :throttled)
  var history = after([(0, not_found), (10, not_found), (20, unknown)])
  expect history.finding(policy) is none
  history.record(not_found, minute(30), policy)
  history.record(unknown, minute(40), policy)
  expect history.finding(policy) == :broken(:status(404))
}

test "a moved link stays moved until it's broken, or works where it is" {
  target = Link { address: "https://b.example/" }
  expect after([(0, :moved(target)), (10, not_found)]).finding(policy) == :moved(target)
  expect after([(0, :moved(target)), (10, :works)]).finding(policy) is none
}

test "the latest failure says whether a link is broken, or is for a person to check" {
  refused: Outcome = :failed(:status(403))
  expect after([(0, refused), (10, refused)]).finding(policy) is none
  expect after([(0, not_found), (10, not_found), (20, refused)]).finding(policy)
    == :doubtful(:status(403))
  expect after([(0, refused), (10, refused), (20, not_found)]).finding(policy)
    == :broken(:status(404))
}

test "a link that's listed for another reason isn't listed for its 429s" {
  target = Link { address: "https://b.example/" }
  (earlier, finding) = each(
    (Outcome.works, Finding.throttled),
    (:moved(target), :moved(target)),
    (not_found, Finding.broken(:status(404))),
    (:failed(:status(403)), :doubtful(:status(403))),
  )
  checks = List.filled_by(6, n => (10 * n, if n < 3 { earlier } else { :throttled }))
  expect after(checks).finding(policy) == finding
}

test "even a failure that's too soon to count clears the 429s" {
  history =
    after([(0, not_found), (1, :throttled), (2, :throttled), (3, :throttled), (4, not_found)])
  expect history.finding(policy) is none
}

test "a stricter policy takes a verdict back" {
  stricter = each(Policy { ..policy, failures_needed: 4 }, Policy { ..policy, retry_delay: 11m })
  history = failing_at([0, 10, 20])
  expect history.finding(stricter) is none and history.is_undecided(stricter)
}

test "an undecided link is retried soon, and any other waits for its recheck" {
  now = minute(25)
  unknown = each(Outcome.inconclusive, :throttled)
  expect History.new().next_check(now, policy) == now
  expect failing_at([0, 10]).next_check(now, policy) == minute(20)
  expect after([(0, unknown), (10, unknown)]).next_check(now, policy) == minute(20)
  expect after([(0, unknown), (10, unknown), (20, unknown)]).next_check(now, policy)
    == minute(20) + 24h
  expect failing_at([0, 10, 20]).next_check(now, policy) == minute(20) + 24h
  expect after([(20, :works)]).next_check(now, policy) == minute(20) + 24h
}

test "a failure that's too soon to count doesn't put off the retry" {
  now = minute(19)
  expect failing_at([0, 4, 9]).next_check(now, policy) == minute(10)
  expect failing_at([0, 9, 10, 19]).next_check(now, policy) == minute(20)
  expect after([(0, not_found), (2, :throttled), (9, not_found)]).next_check(now, policy)
    == minute(10)

  // A link that's already broken has no retry, and its recheck goes by its last check.
  expect failing_at([0, 10, 20, 21]).next_check(now, policy) == minute(21) + 24h
}
