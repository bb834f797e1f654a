import ../rechecks { Selection }
import ../replies { Answer }

fn Bench.leading_to(self, short: Str) -> List<Text> {
  found = @checker.routes.leading_to(link(short).address)
  found.map(each_link => copy each_link.text().trim_prefix("http://")).sorted()
}

test "a link leads to its own address and through its redirects, until it's forgotten" {
  var bench = Bench {}
  bench.answers["a/1"] = detour("b/1#y")
  bench.answers["b/1"] = detour("c/1")
  bench.answers["c/1"] = each(Answer.opaque, :failed(:status(404)))
  bench.publish("ann", ["a/1", "a/1#x", "b/1"])
  bench.run(20)
  if each(false, true) { bench.restart() }
  expect bench.leading_to("a/1") == ["a/1", "a/1#x"]
  expect bench.leading_to(each("b/1", "c/1")) == ["a/1", "a/1#x", "b/1"]

  bench.publish("ann", ["b/1"])
  bench.run(3700)
  expect bench.leading_to("a/1").is_empty() and bench.leading_to("c/1") == ["b/1"]
}

test "a check's redirects count while it's under way, and afterward only if it works or fails" {
  (answer, is_conclusive) = each<(Answer, Bool)>(
    (:opaque, true),
    (:failed(:status(404)), true),
    (:throttled, false),
    (:inconclusive, false),
  )
  var bench = Bench {}
  bench.answers["a/1"] = detour("b/1")
  bench.publish("ann", ["a/1"])
  bench.run(10)

  bench.answers["a/1"] = detour("c/1")
  bench.answers["c/1"] = answer
  bench.held.add("c/1")
  bench.run(60)
  expect bench.leading_to("b/1") == ["a/1"] and bench.leading_to("c/1") == ["a/1"]

  bench.held.clear()
  bench.run(1)
  expect bench.leading_to("b/1").is_empty() == is_conclusive
  expect bench.leading_to("c/1").is_empty() != is_conclusive
}

test "an error's redirects count while it waits for the probe, and afterward if that's answered" {
  is_online = each(false, true)
  var bench = bench_with_probe("up/")
  bench.answers["a/1"] = detour("b/1")
  bench.answers["b/1"] = no_host
  bench.answers["up/"] = if is_online { :opaque } else { no_host }
  bench.held.add("up/")
  bench.publish("ann", ["a/1"])
  bench.run(10)
  expect bench.leading_to("b/1") == ["a/1"]

  bench.held.clear()
  bench.run(1)
  expect bench.leading_to("b/1").is_empty() != is_online
}

test "a change hurries every client's links that lead to the page, and no others" {
  var bench = Bench {}
  bench.answers["a/1"] = detour("b/1")
  for short in ["b/1", "c/1"] { bench.answers[short] = :opaque }
  bench.publish("ann", ["a/1", "c/1"])
  bench.publish("bob", ["b/1#x"])
  bench.run(10)
  bench.requests.clear()
  bench.change_page("b/1")
  bench.run(100)
  expect bench.log() == "a/1@10 b/1@10 b/1@13"
}

test "a check that hasn't sent its first request serves, however many lines ask" {
  var bench = Bench {}
  for short in ["a/1", "a/2"] { bench.answers[short] = :opaque }
  bench.publish("ann", ["a/1", "a/2"])
  for _ in 0..3 {
    bench.change_page("a/2")
    bench.run(1)
  }

  bench.run(100)
  expect bench.log() == "a/1@0 a/2@3"
}

test "a check that has sent its first request finishes, and one more follows" {
  var bench = Bench {}
  bench.answers["a/1"] = detour("a/2")
  bench.answers["a/2"] = :opaque
  bench.held.add("a/2")
  bench.publish("ann", ["a/1"])
  bench.run(each(2, 5))  // Its second request is waiting, or is under way.
  bench.change_page(each("a/1", "a/2"))
  bench.change_page("a/2")
  if each(false, true) { bench.checker.wind_down(bench.now()) }
  bench.run(6 - bench.seconds)
  bench.held.clear()
  bench.run(100)
  expect bench.log() == "a/1@0 a/2@3 a/1@9 a/2@12"
}

test "an error that's waiting for the probe gets its verdict, and then another check" {
  var bench = bench_with_probe("up/")
  bench.answers["a/1"] = no_host
  bench.held.add("up/")
  bench.publish("ann", ["a/1"])
  bench.run(5)
  bench.change_page("a/1")
  bench.answers["a/1"] = :opaque
  bench.run(5)
  bench.held.clear()
  bench.run(100)
  expect bench.log() == "a/1@0 up/@1 a/1@11"
}

test "hurrying a failing link neither confirms it sooner nor puts off its retries" {
  var bench = Bench {}
  bench.publish("ann", ["a/1"])
  for _ in 0..2 {
    bench.run(25)
    bench.change_page("a/1")
  }

  bench.run(72)
  expect bench.checker.findings().is_empty()
  bench.run(1)
  expect bench.checker.findings().has(link("a/1"))
  expect bench.log() == "a/1@0 a/1@25 a/1@50 a/1@61 a/1@122"
}

test "a recheck hurries the client's own links that it selects" {
  (selection, expected) = each<(Selection, Text)>(
    (:listed, "broken/ busy/ guarded/ moved/ new/"),
    (:all, "broken/ busy/ fine/ guarded/ moved/ new/ unconfirmed/"),
    (:leading_to("http://new/"), "moved/ new/"),
    (:leading_to("http://bobs/"), ""),
  )
  var bench = Bench {}
  for short in ["fine/", "new/"] { bench.answers[short] = :opaque }
  bench.answers["moved/"] = :redirect("http://new/", true, false)
  bench.answers["bobs/"] = :redirect("http://new/", true, false)
  bench.answers["guarded/"] = :failed(:status(403))
  bench.answers["busy/"] = :throttled
  linked: List<Str> = ["fine/", "broken/", "moved/", "guarded/", "busy/"]
  bench.publish("ann", linked)
  bench.publish("bob", ["bobs/"])
  bench.run(200)
  bench.publish("ann", linked + ["unconfirmed/"])
  bench.run(10)

  bench.requests.clear()
  bench.recheck("ann", selection)
  bench.run(10)
  expect bench.requests.map(((short, _)) => copy short).sorted().join(" ") == expected
}

test "an answer counts each link once, by its first check, and doesn't wait for retries" {
  var bench = Bench {}
  bench.answers["fine/"] = :opaque
  bench.answers["moved/"] = :redirect("http://fine/", true, false)
  bench.answers["guarded/"] = :failed(:status(403))
  bench.answers["busy/"] = :throttled
  bench.answers["ours/"] = :inconclusive
  bench.held.add("slow/")
  bench.publish("ann", ["fine/", "moved/", "guarded/", "gone/", "busy/", "ours/", "slow/"])
  bench.recheck("ann", :all)
  bench.run(30)
  bench.answers["gone/"] = :opaque
  bench.run(60)
  expect bench.counts().is_empty()

  bench.held.clear()
  bench.run(1)
  expect bench.counts() == [(2, 3, 2)]
}

test "an answer doesn't rest on a check that began before its line" {
  var bench = Bench {}
  bench.held.add("a/1")
  bench.publish("ann", ["a/1"])
  bench.recheck("ann", :all)
  bench.run(5)
  bench.recheck("ann", :all)
  bench.held.clear()
  bench.run(1)
  expect bench.counts() == [(0, 1, 0)]

  bench.answers["a/1"] = :opaque
  bench.run(3)
  expect bench.counts() == [(1, 0, 0)]
}

test "an answer waits for the probe's verdict, but not for another recheck" {
  is_online = each(false, true)
  var bench = bench_with_probe("up/")
  bench.answers["a/1"] = no_host
  bench.answers["b/1"] = :opaque
  bench.answers["up/"] = if is_online { :opaque } else { no_host }
  bench.held.add("up/")
  bench.publish("ann", ["a/1", "b/1"])
  bench.recheck("ann", :all)
  bench.recheck("ann", :leading_to("http://b/1"))
  bench.recheck("ann", :listed)
  expect bench.counts() == [(0, 0, 0)]
  bench.run(10)
  expect bench.counts() == [(1, 0, 0)]

  bench.held.clear()
  bench.run(1)
  expect bench.counts() == [if is_online { (1, 1, 0) } else { (1, 0, 1) }]
}

test "a link is left out of an answer if it leaves that client's pages before its check ends" {
  var bench = Bench {}
  bench.held.add("b/1")
  bench.checker.update_page(
    "ann",
    "http://other/",
    Page { links: Set.of([link("b/1")]) },
    bench.now(),
  )
  for client in ["ann", "bob"] { bench.publish(client, ["a/1", "b/1"]) }
  for client in ["ann", "bob"] { bench.recheck(client, :all) }
  bench.run(5)
  bench.publish("ann", [])  // a/1 has been counted, and her other page has b/1.
  expect bench.counts().is_empty()
  bench.checker.update_page("ann", "http://other/", none, bench.now())
  expect bench.counts() == [(0, 1, 0)]

  bench.held.clear()
  bench.run(1)
  expect bench.counts() == [(0, 2, 0)]
}

// What follows is a model of hurrying, which goes only by the lines and by what the web saw. Each
// spot answers for itself, or redirects to the hub. Bob always has all four. Ann has some, and may
// dismiss them.

// `last` is none while the check is waiting for the hub.
data Check { began: Int, was_redirected: Bool, last: Exchange? }

// `recheck` is its number, or none for a page's change. `left_at` is when each picked link first
// left Ann's pages.
data Hurry { at: Int, picked: List<Spot>, recheck: Int? = none, left_at: Map<Spot, Int> = Map() }

fn Bench.checks(self, spot: Spot) -> List<Check> {
  @finished.filter(exchange => exchange.short == spot.short).map(first => {
    if first.answer is not :redirect(_, _, _) {
      return Check { began: first.began, was_redirected: false, last: first }
    }

    last = @finished.first_where(next => next.short == hub and next.began >= first.ended)
    Check { began: first.began, was_redirected: true, last }
  })
}

fn Check.ended_in(self, kinds: [Weather]) -> Bool { @last is some(last) and last.is_one_of(kinds) }

const failing: List<Weather> = [:missing, :error, :hang]

fn model_leads_to_hub(checks: [Check]) -> Bool {
  checks.any(check => check.last is none)
    or (checks.last_where(check => check.ended_in(failing + [:fine]))?.was_redirected else false)
}

// Returns none until the answer is due.
fn Bench.model_answer(self, hurry: Hurry) -> (Int, Int, Int)? {
  var counted = List<Exchange>()
  for spot in hurry.picked {
    last = @checks(spot).first_where(check => check.began >= hurry.at)?.last
    if hurry.left_at.get(spot) is some(left_at)
        and not (last is some(done) and done.ended <= left_at) {
      continue
    }

    counted.push(try last)
  }

  (
    counted.count(last => last.is_one_of([:fine])),
    counted.count(last => last.is_one_of(failing)),
    counted.count(last => last.is_one_of([:busy, :own_trouble])),
  )
}

fn model_separated_failures(checks: [Check]) -> Int {
  var counted_at = List<Int>()
  for check in checks {
    last = check.last else break
    if last.is_one_of([:fine]) { counted_at.clear() }
    if last.is_one_of(failing) and counted_at.all(at => last.ended - at >= 60) {
      counted_at.push(last.ended)
    }
  }

  counted_at.size
}

// The links that a step hurries, if it's a line that hurries any.
fn Bench.model_hurry(self, step: Step) -> Hurry? {
  to_hub = Spot.all.filter(spot => model_leads_to_hub(@checks(spot)))
  match step {
    :change_page(some(spot)) => Hurry { at: @seconds, picked: [spot] }
    :change_page(none) => Hurry { at: @seconds, picked: to_hub }
    :recheck(owner, choice) => {
      chosen: List<Spot> = match choice {
        :listed => Spot.all.filter(spot => @checker.findings().has(link(spot.short)))
        :all => copy Spot.all
        :spot(spot) => [spot]
        :hub => to_hub
      }

      picked = chosen.filter(spot => @wants(owner.client, spot.short))
      Hurry { at: @seconds, picked, recheck: @recheck_count + 1 }
    }
    else => none
  }
}

test "hurried links get just the checks that they're owed, and each answer counts those" (
  drawn: List<Step>,
) {
  // Forty of these end before the first regular recheck.
  steps = drawn.filter_map(step => match step {
    :serve(_, _) | :serve_hub(_) | :redirect_to_hub(_) | :change_page(_) | :tick => some(step)
    :publish(_, linked) => :publish(:ann, linked)
    :recheck(_, choice) => :recheck(:ann, choice)
    :dismiss(_, spot) => :dismiss(:ann, spot)
    :restore(_, spot) => :restore(:ann, spot)
    :wait(seconds) => :wait(seconds % 71)
    else => none
  })

  var bench = Bench {}, hurries = List<Hurry>(), answers = Map<Text, (Int, Int, Int)>()
  for owner in Owner.all {
    bench.publish(owner.client, Spot.all.map(spot => spot.short))
  }

  for step in steps.first_items(40) + [:wait(70)] {
    if bench.model_hurry(step) is some(hurry) { hurries.push(hurry) }
    bench.perform(step)
    for edit hurry in hurries {
      for spot in hurry.picked {
        if not bench.has("ann", spot.short) { _ = hurry.left_at.get_or_insert(spot, bench.seconds) }
      }
    }

    for tally in bench.checker.take_answers() {
      expect not answers.has(tally.recheck)
      answers[tally.recheck] = (tally.working, tally.failing, tally.unknown)
    }

    for hurry in hurries {
      if hurry.recheck is some(number) {
        expect answers.get("{number}") == bench.model_answer(hurry)
      }
    }

    for spot in Spot.all {
      is_broken = bench.checker.findings().get(link(spot.short)) is some(:broken(_))
      expect is_broken == (model_separated_failures(bench.checks(spot)) >= 3)
      expect bench.checker.checks_of(link(spot.short)) == 1
    }
  }

  for spot in Spot.all {
    checks = bench.checks(spot)
    asked_at = hurries.filter(hurry => hurry.picked.has(spot)).map(hurry => hurry.at)

    // Each hop may wait behind its host's two other addresses.
    for at in asked_at { expect checks.any(check => at <= check.began <= at + 20) }
    for i in 1..checks.size {
      if checks[i - 1].ended_in([:fine]) {
        expect asked_at.any(at => checks[i - 1].began < at <= checks[i].began)
      }
    }
  }
}
