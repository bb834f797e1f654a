import ../rechecks { Selection }

test "a dismissed link gets no first check, further hop, retry or regular recheck" {
  (seconds, expected) = each<(Int, Text)>(
    (0, ""),
    (2, "a/1@0"),
    (10, "a/1@0 a/2@3"),
    (200, "a/1@0 a/2@3 a/1@64 a/2@67 a/1@128 a/2@131"),
  )
  var bench = Bench {}
  bench.answers["a/1"] = detour("a/2")
  bench.publish("ann", ["a/1"])
  bench.run(seconds)
  bench.dismiss("ann", "a/1")
  if each(false, true) { bench.restart() }
  bench.run(4000)
  bench.publish("ann", [])
  bench.publish("ann", ["a/1"])
  bench.run(100)
  expect bench.log() == expected and bench.checker.histories.is_empty()
}

test "the probe isn't asked for a link that has been dismissed" {
  var bench = bench_with_probe("up/")
  bench.answers["a/1"] = no_host
  bench.publish("ann", ["a/1"])
  bench.run(1)
  bench.dismiss("ann", "a/1")
  bench.run(100)
  expect bench.log() == "a/1@0" and bench.checker.histories.is_empty()
}

test "winding down doesn't wait for a dismissed link's retry" {
  var bench = Bench {}
  if each(false, true) { bench.held.add("a/1") }
  bench.publish("ann", ["a/1"])
  bench.run(5)
  bench.dismiss("ann", "a/1")
  bench.checker.wind_down(bench.now())
  bench.held.clear()
  bench.run(1)
  expect bench.checker.is_finished()
}

test "a link is checked until no client is left who has it and hasn't dismissed it" {
  var bench = Bench {}
  for client in ["ann", "bob"] { bench.publish(client, ["a/1"]) }
  bench.dismiss("ann", "a/1")
  bench.run(200)
  expect bench.checker.findings().has(link("a/1"))
  if each(false, true) { bench.dismiss("bob", "a/1") } else { bench.publish("bob", []) }
  bench.run(4000)
  expect bench.log() == "a/1@0 a/1@61 a/1@122"

  if each(false, true) { bench.restore("ann", "a/1") } else { bench.publish("cy", ["a/1"]) }
  bench.run(1)
  expect bench.log() == "a/1@0 a/1@61 a/1@122 a/1@4200"
}

test "a recheck doesn't pick a link that its own client has dismissed" {
  selection = each<Selection>(:listed, :all, :leading_to("http://a/1"))
  var bench = Bench {}
  for client in ["ann", "bob"] { bench.publish(client, ["a/1"]) }
  bench.run(200)
  bench.dismiss("ann", "a/1")
  bench.recheck("ann", selection)
  bench.run(10)
  expect bench.counts() == [(0, 0, 0)] and bench.requests.size == 3
  bench.recheck("bob", selection)
  bench.run(10)
  expect bench.counts() == [(0, 1, 0)]
}

test "a link that was hurried before it was dismissed gets that check, and no retry" {
  is_restarted = each(false, true)
  var bench = Bench {}
  bench.answers["a/1"] = detour("a/2")
  bench.publish("ann", ["a/1"])
  bench.recheck("ann", :all)
  bench.dismiss("ann", "a/1")
  if is_restarted { bench.restart() }
  bench.checker.wind_down(bench.now())
  bench.run(10)
  expect bench.requests.map(((short, _)) => copy short) == ["a/1", "a/2"]
  expect bench.checker.is_finished() and bench.checker.histories.is_empty()
  if not is_restarted { expect bench.counts() == [(0, 1, 0)] }
}

test "a change hurries a dismissed link only if another client wants it" {
  is_shared = each(false, true)
  var bench = Bench {}
  bench.answers["a/1"] = detour("b/1")
  bench.answers["b/1"] = :opaque
  bench.publish("ann", ["a/1"])
  if is_shared { bench.publish("bob", ["a/1"]) }
  bench.run(10)
  bench.dismiss("ann", "a/1")
  if each(false, true) { bench.publish("ann", []) }
  bench.change_page(each("a/1", "b/1"))
  bench.publish("ann", ["a/1"])
  bench.run(100)
  expect bench.log() == if is_shared { "a/1@0 b/1@1 a/1@10 b/1@11" } else { "a/1@0 b/1@1" }
}

test "a client who adds a dismissed link isn't told what was found before its page changed" {
  var bench = Bench {}
  bench.publish("ann", ["a/1"])
  bench.run(200)
  bench.dismiss("ann", "a/1")
  bench.answers["a/1"] = :opaque
  bench.change_page("a/1")
  bench.publish("bob", ["a/1"])
  expect bench.checker.findings().is_empty()
  bench.run(100)
  expect bench.log() == "a/1@0 a/1@61 a/1@122 a/1@200"
}

test "a restored link is checked and confirmed as a new one is" {
  var bench = Bench {}
  bench.publish("ann", ["a/1"])
  bench.run(198)
  bench.dismiss("ann", "a/1")
  if each(false, true) { bench.restart() }
  bench.run(2)
  bench.restore("ann", "a/1")
  bench.run(122)
  expect bench.checker.findings().is_empty()
  bench.run(1)
  expect bench.checker.findings().has(link("a/1"))
  expect bench.log() == "a/1@0 a/1@61 a/1@122 a/1@200 a/1@261 a/1@322"
}

test "a restore starts no check if the link wasn't dismissed, is shared, or is on no page" {
  var bench = Bench {}
  bench.publish("ann", ["a/1", "b/1", "c/1"])
  bench.publish("bob", ["b/1"])
  bench.run(200)
  for short in ["b/1", "c/1"] { bench.dismiss("ann", short) }
  bench.publish("ann", ["a/1", "b/1"])
  bench.requests.clear()
  for short in ["a/1", "b/1", "c/1", "d/1"] { bench.restore("ann", short) }
  bench.run(100)
  expect bench.log() == ""
  expect Set.of(bench.checker.findings().keys()) == Set.of([link("a/1"), link("b/1")])
}

test "a check that's under way serves a link that's restored" {
  var bench = Bench {}
  bench.held.add("a/1")
  bench.publish("ann", ["a/1"])
  bench.run(5)
  bench.dismiss("ann", "a/1")
  bench.restore("ann", "a/1")
  bench.held.clear()
  bench.run(100)
  expect bench.log() == "a/1@0 a/1@66"
}

test "a change that comes before a dismissed link's first request leaves it owed nothing" {
  var bench = Bench {}
  bench.publish("ann", ["a/1", "a/2"])
  bench.run(1)
  bench.dismiss("ann", "a/2")
  bench.change_page("a/2")
  bench.restore("ann", "a/2")
  bench.dismiss("ann", "a/2")
  bench.run(10)
  expect bench.log() == "a/1@0"
}

// Makes a client's line about a/1, whichever links it names. Rare orders of lines on one link then
// come up often.
fn Step.about_a1(self) -> Step {
  match self {
    :publish(owner, linked) => :publish(owner, if linked.size % 2 == 0 { [] } else { [:a1] })
    :recheck(owner, _) => :recheck(owner, :all)
    :dismiss(owner, _) => :dismiss(owner, :a1)
    :restore(owner, _) => :restore(owner, :a1)
    else => self
  }
}

// The link is inconclusive or failing, so that it would earn retries.
test "a link that nobody wants gets a request exactly if it was hurried while somebody did" (
  drawn: List<Step>,
  is_failing: Bool,
) {
  steps = drawn.filter_map(step => match step {
    :change_page(_) => some(Step.change_page(:a1))
    :publish(_, _) | :recheck(_, _) | :dismiss(_, _) | :restore(_, _) => step.about_a1()
    :wait(_) | :tick | :restart => step
    else => none
  })

  var bench = Bench {}, may_be_owed = false, is_owed = false
  if not is_failing { bench.answers["a/1"] = :inconclusive }
  for owner in Owner.all { bench.publish(owner.client, ["a/1"]) }
  for step in steps + [:dismiss(:ann, :a1), :dismiss(:bob, :a1), :wait(70)] {
    was_wanted = bench.is_wanted("a/1")
    bench.requests.clear()
    bench.perform(step)
    if step is :recheck(owner, _) and bench.wants(owner.client, "a/1") {
      (may_be_owed, is_owed) = (true, true)
    }

    if step is :change_page(_) {
      if was_wanted { is_owed = true }
      if was_wanted or bench.dismissed.is_empty() { may_be_owed = true }
    }

    // A link that has left every page may or may not be remembered if it comes back.
    if not Owner.all.any(owner => bench.has(owner.client, "a/1")) { is_owed = false }
    if not was_wanted {
      expect bench.requests.size <= if may_be_owed { 1 } else { 0 }
    }

    if not bench.requests.is_empty() { (may_be_owed, is_owed) = (false, false) }
    if step is :wait(seconds) and seconds >= 3 { expect not is_owed }
  }
}

type Head = Int where 0 <= it <= 8

// Ann's link redirects to a/2, which works, or whose error waits for the probe. Its first check has
// had `head` seconds before the steps begin.
test "whoever comes to want a link, what's said of it is from after its page's last change" (
  head: Head,
  is_up: Bool,
  drawn: List<Step>,
) {
  steps = drawn.filter_map(step => match step {
    :change_page(spot) => some(Step.change_page(if spot is some(:a1 | :b1) { :a1 } else { :a2 }))
    :publish(_, _) | :recheck(_, _) | :dismiss(_, _) | :restore(_, _) => step.about_a1()
    :hold_spots(_) | :hold_hub(_) | :tick | :restart => step
    else => none
  })

  var bench = bench_with_probe(hub), changed_at = Map<Spot, Int>()
  bench.answers["a/1"] = detour("a/2")
  bench.answers["a/2"] = if is_up { :opaque } else { no_host }
  bench.publish("ann", ["a/1"])
  bench.publish("bob", [])
  bench.run(head)
  for step in steps.first_items(40) {
    if step is :change_page(some(spot)) { changed_at[spot] = bench.seconds }
    bench.perform(step)
  }

  bench.held.clear()
  bench.publish("bob", ["a/1"])
  bench.restore("bob", "a/1")

  // That's time for two checks, and not for a retry.
  bench.run(19)
  for spot, at in changed_at {
    expect bench.finished.any(exchange => exchange.short == spot.short and exchange.began >= at)
  }
}
