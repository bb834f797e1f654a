import ../replies { Answer }

test "clients and anchors share one request" {
  var bench = Bench {}
  bench.answers["a/1"] = :html(Set.of(["x"]), none)
  bench.publish("ann", ["a/1", "a/1#x"])
  bench.publish("bob", ["a/1"])
  bench.run(10)
  bench.publish("cy", ["a/1#x"])
  bench.run(10)
  expect bench.log() == "a/1@0"
}

test "a redirect waits its turn at the next host, where it shares a request" {
  var bench = Bench {}
  bench.answers["a/1"] = :redirect("http://b/2", true, false)
  bench.answers["c/1"] = :redirect("http://b/2", false, false)
  bench.publish("ann", ["a/1", "b/1", "c/1"])
  bench.answers["b/2"] = :opaque
  bench.run(10)
  expect bench.requests[3..] == [("b/2", 3)]
  expect bench.checker.findings() == Map.of_pairs([(link("a/1"), Finding.moved(link("b/2")))])
}

test "a retry doesn't share a request that was sent before it was due" {
  var bench = Bench {}
  bench.publish("ann", ["a/1"])
  bench.run(50)
  bench.held.add("a/1")
  bench.publish("bob", ["a/1#x"])
  bench.run(20)  // Ann's retry falls due at 61.
  bench.held.clear()
  bench.run(10)
  expect bench.log() == "a/1@0 a/1@50 a/1@73"
}

test "a redirect doesn't share a request that has already been sent" {
  var bench = Bench {}
  bench.answers["b/1"] = :redirect("http://a/1", false, false)
  bench.held.add("a/1")
  bench.publish("ann", ["a/1"])
  bench.run(5)
  bench.publish("bob", ["b/1"])
  bench.run(5)
  bench.held.clear()
  bench.run(10)
  expect bench.log() == "a/1@0 b/1@5 a/1@13"
}

test "one probe serves all the errors that are waiting, but none that comes after it has begun" {
  var bench = bench_with_probe("up/")
  for short in ["a/1", "a/2", "b/1"] { bench.answers[short] = no_host }
  bench.held.add("up/")
  bench.publish("ann", ["a/1", "a/2", "b/1"])
  bench.run(10)
  bench.held.clear()
  bench.run(1)
  expect bench.checker.histories.filter((_, history) => history.is_failing()).size == 2
  bench.run(10)
  expect bench.checker.histories.all((_, history) => history.is_failing())
  expect bench.log() == "a/1@0 b/1@0 up/@1 a/2@3 up/@13"
}

test "a page that's cut off before its anchor waits for the probe, as does a later hop's error" {
  var bench = bench_with_probe("up/")
  bench.answers["a/1"] = each(Answer.html(Set(), :timed_out), :redirect("//b/1", false, false))
  bench.answers["b/1"] = no_host
  is_online = each(false, true)
  bench.answers["up/"] = if is_online { :opaque } else { no_host }
  bench.publish("ann", ["a/1#x"])
  bench.run(200)
  expect bench.checker.findings().has(link("a/1#x")) == is_online
}

test "a link to the probe shares its request, but can't vouch for its own error" {
  var bench = bench_with_probe("up/")
  bench.answers["a/1"] = no_host
  bench.answers["up/"] = no_host
  bench.publish("ann", ["a/1", "up/1", "up/"])
  bench.run(4)
  bench.answers["up/"] = :opaque
  bench.run(10)
  expect bench.log() == "a/1@0 up/1@0 up/@3 up/@6"
  expect not bench.checker.histories[link("a/1")].is_failing()
  expect bench.checker.histories[link("up/")].is_failing()
}

test "the probe isn't asked for a link that has been removed" {
  var bench = bench_with_probe("up/")
  bench.answers["a/1"] = no_host
  bench.publish("ann", ["a/1"])
  bench.run(1)
  bench.publish("ann", [])
  bench.run(100)
  expect bench.log() == "a/1@0" and bench.checker.histories.is_empty()
}

// How many failures in a row count against a link, going only by what the web saw.
fn model_failures(short: Str, finished: [Exchange]) -> Int {
  var count = 0
  for exchange in finished {
    if exchange.short != short { continue }
    if exchange.is_one_of([:fine]) { count = 0 }
    if exchange.is_one_of([:missing]) { count += 1 }
    if exchange.is_one_of([:error, :hang])
        and finished.first_where(next => next.short == hub and next.began >= exchange.ended)
          is some(probe)
        and probe.is_one_of([:fine, :missing, :busy]) {
      count += 1
    }
  }

  count
}

test "an error counts exactly if the next probe is answered" (drawn: List<Step>) {
  steps = drawn.filter(step => step is :serve(_, _) | :serve_hub(_) | :hold_hub(_) | :wait(_))
  var bench = bench_with_probe(hub)
  for spot in Spot.all { bench.answers[spot.short] = no_host }
  bench.publish("ann", Spot.all.map(spot => spot.short))
  for step in steps.first_items(20) + [:hold_hub(false), :wait(200)] {
    bench.perform(step)
    for spot in Spot.all {
      failures = model_failures(spot.short, bench.finished)
      expect bench.checker.histories[link(spot.short)].is_failing() == (failures > 0)
      expect (bench.checker.findings().get(link(spot.short)) is some(:broken(_))) == (failures >= 3)
      expect bench.checker.checks_of(link(spot.short)) == 1
    }
  }

  // No error waits for long.
  errors =
    bench.finished.filter(exchange => exchange.short != hub and exchange.is_one_of([:error, :hang]))
  last_probe = bench.finished.last_where(exchange => exchange.short == hub)?.began else 0
  for error in errors { expect error.ended <= max(last_probe, bench.seconds - 15) }

  // Each probe serves an error that no earlier one could.
  var previous = -1
  for (short, at) in bench.requests {
    if short != hub { continue }
    expect errors.any(error => previous < error.ended <= at)
    previous = at
  }
}
