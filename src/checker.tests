import ./rechecks { Selection }
import ./replies { Answer }

const policy = Policy { failures_needed: 3, retry_delay: 60s, recheck_delay: 1h }

data Exchange { short: Text, began: Int, ended: Int, answer: Answer }

// Drives a checker against a web whose answers take a second, unless they're held. An address such
// as http://a/1 is written "a/1", and one that `answers` lacks gives a 404.
type Bench {
  checker: Checker = Checker.new(policy, Pacer.new(2s, 8, Moment.epoch() - 2s)),
  answers: Map<Text, Answer> = Map(),
  held: Set<Text> = Set(),
  pause: Duration = 0s,  // what every answer asks for
  seconds: Int = 0,
  running: List<(Text, Int)> = [],
  requests: List<(Text, Int)> = [],
  finished: List<Exchange> = [],
  free_at: Map<Text, Int> = Map(),  // when each host will have had its gap
  // What the clients have sent, which a model goes by in place of the checker's own record.
  published: Map<Client, List<Text>> = Map(),
  dismissed: Set<(Client, Text)> = Set(),
  recheck_count: Int = 0,
}

fn link(short: Str) -> Link { links.parse("http://{short}") else panic("it's valid") }

fn host_in(short: Str) -> Str { short.cut('/').0 }

const no_host: Answer = :failed(:fetch_failed(6))

fn detour(short: Str) -> Answer { :redirect("http://{short}", false, false) }

fn bench_with_probe(short: Str) -> Bench {
  Bench { checker: Checker.new(policy, Pacer.new(2s, 8, Moment.epoch() - 2s), link(short).address) }
}

fn Bench.now(self) -> Moment { Moment.epoch() + 1s * @seconds }
fn Bench.log(self) -> Text { @requests.map(((short, at)) => "{short}@{at}").join(" ") }

fn Bench.publish(edit self, client: Client, linked: [Str]) {
  @published[client] = linked.map(short => copy short)
  page = Page { links: Set.of(linked.map(short => link(short))) }
  @checker.update_page(client, "http://site/", page, @now())
}

// Deletes a page of a client who has no links, which is always a change.
fn Bench.change_page(edit self, short: Str) {
  @checker.update_page("owner", link(short).address, none, @now())
}

// The rechecks are numbered from 1, and each answer has its number.
fn Bench.recheck(edit self, client: Client, selection: Selection) {
  @recheck_count += 1
  @checker.recheck(Recheck { client, selection, written: "{@recheck_count}" }, @now())
}

fn Bench.dismiss(edit self, client: Client, short: Str) {
  @dismissed.add((copy client, copy short))
  @checker.dismiss(client, link(short))
}

fn Bench.restore(edit self, client: Client, short: Str) {
  @dismissed.swap_remove((copy client, copy short))
  @checker.restore(client, link(short), @now())
}

fn Bench.has(self, client: Client, short: Str) -> Bool {
  @published.get(client) is some(linked) and linked.has(short)
}

fn Bench.wants(self, client: Client, short: Str) -> Bool {
  @has(client, short) and not @dismissed.has((copy client, copy short))
}

fn Bench.is_wanted(self, short: Str) -> Bool {
  @published.any((client, _) => @wants(client, short))
}

// Every test checks the pacing, as the hosts see it. A host's gap starts again with each second
// that its request runs, so it holds for a request that's held, or that a restart cuts off.
fn Bench.run(edit self, seconds: Int) {
  for _ in 0..seconds {
    while @checker.start_request(@now()) is some(address) {
      short = address.trim_prefix("http://")
      expect @seconds >= (@free_at.get(host_in(short)) else 0)
      @requests.push((copy short, @seconds))
      @running.push((copy address, @seconds))
      @free_at[host_in(short)] = @seconds + 1 + 2
    }

    @seconds += 1
    for (address, began) in replace(edit @running, []) {
      short = address.trim_prefix("http://")
      @free_at[host_in(short)] = @seconds + 2
      if @held.has(short) {
        @running.push((address, began))
        continue
      }

      answer = @answers.get(short) else :failed(:status(404))
      _ = @checker.finish_request(address, Reply { answer, pause: @pause }, @now())
      @finished.push(Exchange { short, began, ended: @seconds, answer })
    }
  }
}

fn Bench.restart(edit self) {
  progress = @checker.progress(@now())
  known = Sites.new(copy @checker.sites.by_client)
  @checker = Checker.new(policy, Pacer.new(2s, 8, @now()))
  @checker.resume(known, progress, @now())
  @running.clear()
}

// The counts of working, failing and unknown links in each new answer.
fn Bench.counts(edit self) -> List<(Int, Int, Int)> {
  @checker.take_answers().map(tally => (tally.working, tally.failing, tally.unknown))
}

fn Bench.leading_to(self, short: Str) -> List<Text> {
  found = @checker.routes.leading_to(link(short).address)
  found.map(each_link => copy each_link.text().trim_prefix("http://")).sorted()
}

// How many checks of a link are booked or under way. With none it would never be checked again, and
// with two it would be checked twice.
fn Checker.checks_of(self, wanted: Link) -> Int {
  trails = (@queued.values() + @fetching.values()).flat_map(shared => shared)
  booked = if @schedule.due_at(wanted) is none { 0 } else { 1 }
  booked
    + trails.count(trail => trail.link == wanted)
    + (@probe.waiting + @probe.under_way).count(error => error.trail.link == wanted)
}

// The generated tests share what follows. Clients link to four spots.
table Spot | short: Str {
  a1       | "a/1"
  a2       | "a/2"
  b1       | "b/1"
  b2       | "b/2"
}

// No client links to this. It's the probe, or a place that redirects lead to.
const hub = "a/hub"

table Owner | client: Client {
  ann       | "ann"
  bob       | "bob"
}

table Weather | answer: Answer {
  fine        | :opaque
  missing     | :failed(:status(404))
  busy        | :throttled
  error       | :failed(:fetch_failed(6))
  hang        | :failed(:timed_out)
  own_trouble | :inconclusive
}

fn Exchange.is_one_of(self, kinds: [Weather]) -> Bool { kinds.any(kind => kind.answer == @answer) }

type Choice = listed | all | spot(Spot) | hub

// Each test picks out the steps that its model knows. A `where` would do that too, but the lists
// that are generated for one are less varied.
type Step =
  // The web changes.
  | serve(Spot, Weather)
  | serve_hub(Weather)
  | redirect(from: Spot, to: Spot, is_permanent: Bool)
  | redirect_to_hub(Spot)
  | hold_spots(Bool)
  | hold_hub(Bool)
  // A line comes.
  | publish(Owner, List<Spot>)
  | change_page(Spot?)  // None is the hub.
  | recheck(Owner, Choice)
  | dismiss(Owner, Spot)
  | restore(Owner, Spot)
  // Time passes.
  | wait(seconds: u8)
  | tick
  | restart

// Skips a line that the worker would refuse.
fn Bench.perform(edit self, step: Step) {
  match step {
    :serve(spot, weather) => @answers[spot.short] = weather.answer
    :serve_hub(weather) => @answers[hub] = weather.answer
    :redirect(from, to, is_permanent) =>
      @answers[from.short] = :redirect("http://{to.short}", is_permanent, false)
    :redirect_to_hub(spot) => @answers[spot.short] = detour(hub)
    :hold_spots(is_held) => for spot in Spot.all { @set_held(spot.short, is_held) }
    :hold_hub(is_held) => @set_held(hub, is_held)
    :publish(owner, linked) => @publish(owner.client, linked.map(spot => spot.short))
    :change_page(spot) => @change_page(spot?.short else hub)
    :recheck(owner, choice) => if @published.has(owner.client) {
      @recheck(owner.client, choice.selection())
    }
    :dismiss(owner, spot) => if @has(owner.client, spot.short) {
      @dismiss(owner.client, spot.short)
    }
    :restore(owner, spot) => if @published.has(owner.client) { @restore(owner.client, spot.short) }
    :wait(seconds) => @run(seconds)
    :tick => @run(1)
    :restart => @restart()
  }
}

fn Bench.set_held(edit self, short: Str, is_held: Bool) {
  if is_held { @held.add(short) } else { @held.swap_remove(short) }
}

fn Choice.selection(self) -> Selection {
  match self {
    :listed => :listed
    :all => :all
    :spot(spot) => :leading_to(link(spot.short).address)
    :hub => :leading_to(link(hub).address)
  }
}

// Makes a client's line about a/1, whichever links it names. Rare orders of lines on one link then
// come up often.
fn Step.about_a1(self) -> Step {
  match self {
    :publish(owner, linked) => :publish(owner, if linked.size % 2 == 0 { [] } else { [:a1] })
    :recheck(owner, _) => :recheck(owner, :all)
    :dismiss(owner, _) => :dismiss(owner, :a1)
    :restore(owner, _) => :restore(owner, :a1)
    else => self
  }
}

test "clients and anchors share one request" {
  var bench = Bench {}
  bench.answers["a/1"] = :html(Set.of(["x"]), none)
  bench.publish("ann", ["a/1", "a/1#x"])
  bench.publish("bob", ["a/1"])
  bench.run(10)
  bench.publish("cy", ["a/1#x"])
  bench.run(10)
  expect bench.log() == "a/1@0"
}

test "a redirect waits its turn at the next host, where it shares a request" {
  var bench = Bench {}
  bench.answers["a/1"] = :redirect("http://b/2", true, false)
  bench.answers["c/1"] = :redirect("http://b/2", false, false)
  bench.publish("ann", ["a/1", "b/1", "c/1"])
  bench.answers["b/2"] = :opaque
  bench.run(10)
  expect bench.requests[3..] == [("b/2", 3)]
  expect bench.checker.findings() == Map.of_pairs([(link("a/1"), Finding.moved(link("b/2")))])
}

test "a failure is confirmed, and cleared by a later recheck" {
  var bench = Bench {}
  bench.publish("ann", ["a/1"])
  bench.run(122)
  expect bench.checker.findings().is_empty()
  bench.run(1)
  expect bench.checker.findings().get(link("a/1")) == :broken(:status(404))
  bench.answers["a/1"] = :opaque
  bench.run(3601)
  expect bench.log() == "a/1@0 a/1@61 a/1@122 a/1@3723" and bench.checker.findings().is_empty()
}

test "a retry starts when it's due, and no sooner" {
  var bench = Bench {}
  bench.publish("ann", ["a/1"])
  bench.run(1)
  due = bench.now() + 60s
  expect bench.checker.start_request(due - 1us) is none
  expect bench.checker.start_request(due) == "http://a/1"
}

test "the next wake is for a host's turn or a due check, whichever comes first" {
  var bench = Bench {}
  bench.publish("ann", ["a/1", "a/2"])
  bench.run(1)
  expect bench.checker.next_wake() == bench.now() + 2s
  bench.checker.pacer.finish("a", bench.now(), 1h)
  expect bench.checker.next_wake() == bench.now() + 60s
}

test "a retry doesn't share a request that was sent before it was due" {
  var bench = Bench {}
  bench.publish("ann", ["a/1"])
  bench.run(50)
  bench.held.add("a/1")
  bench.publish("bob", ["a/1#x"])
  bench.run(20)  // Ann's retry falls due at 61.
  bench.held.clear()
  bench.run(10)
  expect bench.log() == "a/1@0 a/1@50 a/1@73"
}

test "a redirect doesn't share a request that has already been sent" {
  var bench = Bench {}
  bench.answers["b/1"] = :redirect("http://a/1", false, false)
  bench.held.add("a/1")
  bench.publish("ann", ["a/1"])
  bench.run(5)
  bench.publish("bob", ["b/1"])
  bench.run(5)
  bench.held.clear()
  bench.run(10)
  expect bench.log() == "a/1@0 b/1@5 a/1@13"
}

test "a link that's removed isn't fetched again, and is forgotten" {
  var bench = Bench {}
  bench.publish("ann", ["a/1", "a/2", "a/3"])
  bench.run(1)
  bench.publish("ann", [])
  bench.run(100)
  expect bench.requests.size == 1 and bench.checker.histories.is_empty()
}

test "a link that's removed while it's being fetched is forgotten" {
  var bench = Bench {}
  bench.held.add("a/1")
  bench.publish("ann", ["a/1"])
  bench.run(1)
  bench.publish("ann", [])
  bench.held.clear()
  bench.run(1)
  expect bench.checker.histories.is_empty() and bench.checker.next_wake() is none
}

test "saving a page again and again doesn't hurry its retries" {
  var bench = Bench {}
  for _ in 0..10 {
    bench.publish("ann", [])
    bench.publish("ann", ["a/1"])
    bench.run(10)
  }

  expect bench.log() == "a/1@0 a/1@61"
}

test "winding down waits for retries, but not for rechecks or a host that's always busy" {
  var bench = Bench {}
  bench.answers["b/1"] = :opaque
  bench.answers["c/1"] = each(Answer.inconclusive, :throttled)
  bench.publish("ann", ["a/1", "b/1", "c/1"])
  bench.run(5)
  bench.checker.wind_down(bench.now())
  bench.run(117)
  expect not bench.checker.is_finished()
  bench.run(1)
  expect bench.checker.is_finished() and bench.checker.next_wake() is none
}

test "winding down keeps a recheck that's already due" {
  var bench = Bench {}
  bench.answers["a/1"] = :opaque
  bench.publish("ann", ["a/1"])
  bench.run(3601)
  bench.checker.wind_down(bench.now())
  bench.run(1)
  expect bench.log() == "a/1@0 a/1@3601" and bench.checker.is_finished()
}

test "one probe serves all the errors that are waiting, but none that comes after it has begun" {
  var bench = bench_with_probe("up/")
  for short in ["a/1", "a/2", "b/1"] { bench.answers[short] = no_host }
  bench.held.add("up/")
  bench.publish("ann", ["a/1", "a/2", "b/1"])
  bench.run(10)
  bench.held.clear()
  bench.run(1)
  expect bench.checker.histories.filter((_, history) => history.is_failing()).size == 2
  bench.run(10)
  expect bench.checker.histories.all((_, history) => history.is_failing())
  expect bench.log() == "a/1@0 b/1@0 up/@1 a/2@3 up/@13"
}

test "a page that's cut off before its anchor waits for the probe, as does a later hop's error" {
  var bench = bench_with_probe("up/")
  bench.answers["a/1"] = each(Answer.html(Set(), :timed_out), :redirect("//b/1", false, false))
  bench.answers["b/1"] = no_host
  is_online = each(false, true)
  bench.answers["up/"] = if is_online { :opaque } else { no_host }
  bench.publish("ann", ["a/1#x"])
  bench.run(200)
  expect bench.checker.findings().has(link("a/1#x")) == is_online
}

test "a link to the probe shares its request, but can't vouch for its own error" {
  var bench = bench_with_probe("up/")
  bench.answers["a/1"] = no_host
  bench.answers["up/"] = no_host
  bench.publish("ann", ["a/1", "up/1", "up/"])
  bench.run(4)
  bench.answers["up/"] = :opaque
  bench.run(10)
  expect bench.log() == "a/1@0 up/1@0 up/@3 up/@6"
  expect not bench.checker.histories[link("a/1")].is_failing()
  expect bench.checker.histories[link("up/")].is_failing()
}

test "the probe isn't asked for a link that has been removed" {
  var bench = bench_with_probe("up/")
  bench.answers["a/1"] = no_host
  bench.publish("ann", ["a/1"])
  bench.run(1)
  bench.publish("ann", [])
  bench.run(100)
  expect bench.log() == "a/1@0" and bench.checker.histories.is_empty()
}

test "a link leads to its own address and through its redirects, until it's forgotten" {
  var bench = Bench {}
  bench.answers["a/1"] = detour("b/1#y")
  bench.answers["b/1"] = detour("c/1")
  bench.answers["c/1"] = each(Answer.opaque, :failed(:status(404)))
  bench.publish("ann", ["a/1", "a/1#x", "b/1"])
  bench.run(20)
  if each(false, true) { bench.restart() }
  expect bench.leading_to("a/1") == ["a/1", "a/1#x"]
  expect bench.leading_to(each("b/1", "c/1")) == ["a/1", "a/1#x", "b/1"]

  bench.publish("ann", ["b/1"])
  bench.run(3700)
  expect bench.leading_to("a/1").is_empty() and bench.leading_to("c/1") == ["b/1"]
}

test "a check's redirects count while it's under way, and afterward only if it works or fails" {
  (answer, is_conclusive) = each<(Answer, Bool)>(
    (:opaque, true),
    (:failed(:status(404)), true),
    (:throttled, false),
    (:inconclusive, false),
  )
  var bench = Bench {}
  bench.answers["a/1"] = detour("b/1")
  bench.publish("ann", ["a/1"])
  bench.run(10)

  bench.answers["a/1"] = detour("c/1")
  bench.answers["c/1"] = answer
  bench.held.add("c/1")
  bench.run(60)
  expect bench.leading_to("b/1") == ["a/1"] and bench.leading_to("c/1") == ["a/1"]

  bench.held.clear()
  bench.run(1)
  expect bench.leading_to("b/1").is_empty() == is_conclusive
  expect bench.leading_to("c/1").is_empty() != is_conclusive
}

test "an error's redirects count while it waits for the probe, and afterward if that's answered" {
  is_online = each(false, true)
  var bench = bench_with_probe("up/")
  bench.answers["a/1"] = detour("b/1")
  bench.answers["b/1"] = no_host
  bench.answers["up/"] = if is_online { :opaque } else { no_host }
  bench.held.add("up/")
  bench.publish("ann", ["a/1"])
  bench.run(10)
  expect bench.leading_to("b/1") == ["a/1"]

  bench.held.clear()
  bench.run(1)
  expect bench.leading_to("b/1").is_empty() != is_online
}

test "a change hurries every client's links that lead to the page, and no others" {
  var bench = Bench {}
  bench.answers["a/1"] = detour("b/1")
  for short in ["b/1", "c/1"] { bench.answers[short] = :opaque }
  bench.publish("ann", ["a/1", "c/1"])
  bench.publish("bob", ["b/1#x"])
  bench.run(10)
  bench.requests.clear()
  bench.change_page("b/1")
  bench.run(100)
  expect bench.log() == "a/1@10 b/1@10 b/1@13"
}

test "a check that hasn't sent its first request serves, however many lines ask" {
  var bench = Bench {}
  for short in ["a/1", "a/2"] { bench.answers[short] = :opaque }
  bench.publish("ann", ["a/1", "a/2"])
  for _ in 0..3 {
    bench.change_page("a/2")
    bench.run(1)
  }

  bench.run(100)
  expect bench.log() == "a/1@0 a/2@3"
}

test "a check that has sent its first request finishes, and one more follows" {
  var bench = Bench {}
  bench.answers["a/1"] = detour("a/2")
  bench.answers["a/2"] = :opaque
  bench.held.add("a/2")
  bench.publish("ann", ["a/1"])
  bench.run(each(2, 5))  // Its second request is waiting, or is under way.
  bench.change_page(each("a/1", "a/2"))
  bench.change_page("a/2")
  if each(false, true) { bench.checker.wind_down(bench.now()) }
  bench.run(6 - bench.seconds)
  bench.held.clear()
  bench.run(100)
  expect bench.log() == "a/1@0 a/2@3 a/1@9 a/2@12"
}

test "an error that's waiting for the probe gets its verdict, and then another check" {
  var bench = bench_with_probe("up/")
  bench.answers["a/1"] = no_host
  bench.held.add("up/")
  bench.publish("ann", ["a/1"])
  bench.run(5)
  bench.change_page("a/1")
  bench.answers["a/1"] = :opaque
  bench.run(5)
  bench.held.clear()
  bench.run(100)
  expect bench.log() == "a/1@0 up/@1 a/1@11"
}

test "hurrying a failing link neither confirms it sooner nor puts off its retries" {
  var bench = Bench {}
  bench.publish("ann", ["a/1"])
  for _ in 0..2 {
    bench.run(25)
    bench.change_page("a/1")
  }

  bench.run(72)
  expect bench.checker.findings().is_empty()
  bench.run(1)
  expect bench.checker.findings().has(link("a/1"))
  expect bench.log() == "a/1@0 a/1@25 a/1@50 a/1@61 a/1@122"
}

test "a recheck hurries the client's own links that it selects" {
  (selection, expected) = each<(Selection, Text)>(
    (:listed, "broken/ busy/ guarded/ moved/ new/"),
    (:all, "broken/ busy/ fine/ guarded/ moved/ new/ unconfirmed/"),
    (:leading_to("http://new/"), "moved/ new/"),
    (:leading_to("http://bobs/"), ""),
  )
  var bench = Bench {}
  for short in ["fine/", "new/"] { bench.answers[short] = :opaque }
  bench.answers["moved/"] = :redirect("http://new/", true, false)
  bench.answers["bobs/"] = :redirect("http://new/", true, false)
  bench.answers["guarded/"] = :failed(:status(403))
  bench.answers["busy/"] = :throttled
  linked: List<Str> = ["fine/", "broken/", "moved/", "guarded/", "busy/"]
  bench.publish("ann", linked)
  bench.publish("bob", ["bobs/"])
  bench.run(200)
  bench.publish("ann", linked + ["unconfirmed/"])
  bench.run(10)

  bench.requests.clear()
  bench.recheck("ann", selection)
  bench.run(10)
  expect bench.requests.map(((short, _)) => copy short).sorted().join(" ") == expected
}

test "an answer counts each link once, by its first check, and doesn't wait for retries" {
  var bench = Bench {}
  bench.answers["fine/"] = :opaque
  bench.answers["moved/"] = :redirect("http://fine/", true, false)
  bench.answers["guarded/"] = :failed(:status(403))
  bench.answers["busy/"] = :throttled
  bench.answers["ours/"] = :inconclusive
  bench.held.add("slow/")
  bench.publish("ann", ["fine/", "moved/", "guarded/", "gone/", "busy/", "ours/", "slow/"])
  bench.recheck("ann", :all)
  bench.run(30)
  bench.answers["gone/"] = :opaque
  bench.run(60)
  expect bench.counts().is_empty()

  bench.held.clear()
  bench.run(1)
  expect bench.counts() == [(2, 3, 2)]
}

test "an answer doesn't rest on a check that began before its line" {
  var bench = Bench {}
  bench.held.add("a/1")
  bench.publish("ann", ["a/1"])
  bench.recheck("ann", :all)
  bench.run(5)
  bench.recheck("ann", :all)
  bench.held.clear()
  bench.run(1)
  expect bench.counts() == [(0, 1, 0)]

  bench.answers["a/1"] = :opaque
  bench.run(3)
  expect bench.counts() == [(1, 0, 0)]
}

test "an answer waits for the probe's verdict, but not for another recheck" {
  is_online = each(false, true)
  var bench = bench_with_probe("up/")
  bench.answers["a/1"] = no_host
  bench.answers["b/1"] = :opaque
  bench.answers["up/"] = if is_online { :opaque } else { no_host }
  bench.held.add("up/")
  bench.publish("ann", ["a/1", "b/1"])
  bench.recheck("ann", :all)
  bench.recheck("ann", :leading_to("http://b/1"))
  bench.recheck("ann", :listed)
  expect bench.counts() == [(0, 0, 0)]
  bench.run(10)
  expect bench.counts() == [(1, 0, 0)]

  bench.held.clear()
  bench.run(1)
  expect bench.counts() == [if is_online { (1, 1, 0) } else { (1, 0, 1) }]
}

test "a link is left out of an answer if it leaves that client's pages before its check ends" {
  var bench = Bench {}
  bench.held.add("b/1")
  bench.checker.update_page(
    "ann",
    "http://other/",
    Page { links: Set.of([link("b/1")]) },
    bench.now(),
  )
  for client in ["ann", "bob"] { bench.publish(client, ["a/1", "b/1"]) }
  for client in ["ann", "bob"] { bench.recheck(client, :all) }
  bench.run(5)
  bench.publish("ann", [])  // a/1 has been counted, and her other page has b/1.
  expect bench.counts().is_empty()
  bench.checker.update_page("ann", "http://other/", none, bench.now())
  expect bench.counts() == [(0, 1, 0)]

  bench.held.clear()
  bench.run(1)
  expect bench.counts() == [(0, 2, 0)]
}

test "a dismissed link gets no first check, further hop, retry or regular recheck" {
  (seconds, expected) = each<(Int, Text)>(
    (0, ""),
    (2, "a/1@0"),
    (10, "a/1@0 a/2@3"),
    (200, "a/1@0 a/2@3 a/1@64 a/2@67 a/1@128 a/2@131"),
  )
  var bench = Bench {}
  bench.answers["a/1"] = detour("a/2")
  bench.publish("ann", ["a/1"])
  bench.run(seconds)
  bench.dismiss("ann", "a/1")
  if each(false, true) { bench.restart() }
  bench.run(4000)
  bench.publish("ann", [])
  bench.publish("ann", ["a/1"])
  bench.run(100)
  expect bench.log() == expected and bench.checker.histories.is_empty()
}

test "the probe isn't asked for a link that has been dismissed" {
  var bench = bench_with_probe("up/")
  bench.answers["a/1"] = no_host
  bench.publish("ann", ["a/1"])
  bench.run(1)
  bench.dismiss("ann", "a/1")
  bench.run(100)
  expect bench.log() == "a/1@0" and bench.checker.histories.is_empty()
}

test "winding down doesn't wait for a dismissed link's retry" {
  var bench = Bench {}
  if each(false, true) { bench.held.add("a/1") }
  bench.publish("ann", ["a/1"])
  bench.run(5)
  bench.dismiss("ann", "a/1")
  bench.checker.wind_down(bench.now())
  bench.held.clear()
  bench.run(1)
  expect bench.checker.is_finished()
}

test "a link is checked until no client is left who has it and hasn't dismissed it" {
  var bench = Bench {}
  for client in ["ann", "bob"] { bench.publish(client, ["a/1"]) }
  bench.dismiss("ann", "a/1")
  bench.run(200)
  expect bench.checker.findings().has(link("a/1"))
  if each(false, true) { bench.dismiss("bob", "a/1") } else { bench.publish("bob", []) }
  bench.run(4000)
  expect bench.log() == "a/1@0 a/1@61 a/1@122"

  if each(false, true) { bench.restore("ann", "a/1") } else { bench.publish("cy", ["a/1"]) }
  bench.run(1)
  expect bench.log() == "a/1@0 a/1@61 a/1@122 a/1@4200"
}

test "a recheck doesn't pick a link that its own client has dismissed" {
  selection = each<Selection>(:listed, :all, :leading_to("http://a/1"))
  var bench = Bench {}
  for client in ["ann", "bob"] { bench.publish(client, ["a/1"]) }
  bench.run(200)
  bench.dismiss("ann", "a/1")
  bench.recheck("ann", selection)
  bench.run(10)
  expect bench.counts() == [(0, 0, 0)] and bench.requests.size == 3
  bench.recheck("bob", selection)
  bench.run(10)
  expect bench.counts() == [(0, 1, 0)]
}

test "a link that was hurried before it was dismissed gets that check, and no retry" {
  is_restarted = each(false, true)
  var bench = Bench {}
  bench.answers["a/1"] = detour("a/2")
  bench.publish("ann", ["a/1"])
  bench.recheck("ann", :all)
  bench.dismiss("ann", "a/1")
  if is_restarted { bench.restart() }
  bench.checker.wind_down(bench.now())
  bench.run(10)
  expect bench.requests.map(((short, _)) => copy short) == ["a/1", "a/2"]
  expect bench.checker.is_finished() and bench.checker.histories.is_empty()
  if not is_restarted { expect bench.counts() == [(0, 1, 0)] }
}

test "a change hurries a dismissed link only if another client wants it" {
  is_shared = each(false, true)
  var bench = Bench {}
  bench.answers["a/1"] = detour("b/1")
  bench.answers["b/1"] = :opaque
  bench.publish("ann", ["a/1"])
  if is_shared { bench.publish("bob", ["a/1"]) }
  bench.run(10)
  bench.dismiss("ann", "a/1")
  if each(false, true) { bench.publish("ann", []) }
  bench.change_page(each("a/1", "b/1"))
  bench.publish("ann", ["a/1"])
  bench.run(100)
  expect bench.log() == if is_shared { "a/1@0 b/1@1 a/1@10 b/1@11" } else { "a/1@0 b/1@1" }
}

test "a client who adds a dismissed link isn't told what was found before its page changed" {
  var bench = Bench {}
  bench.publish("ann", ["a/1"])
  bench.run(200)
  bench.dismiss("ann", "a/1")
  bench.answers["a/1"] = :opaque
  bench.change_page("a/1")
  bench.publish("bob", ["a/1"])
  expect bench.checker.findings().is_empty()
  bench.run(100)
  expect bench.log() == "a/1@0 a/1@61 a/1@122 a/1@200"
}

test "a restored link is checked and confirmed as a new one is" {
  var bench = Bench {}
  bench.publish("ann", ["a/1"])
  bench.run(198)
  bench.dismiss("ann", "a/1")
  if each(false, true) { bench.restart() }
  bench.run(2)
  bench.restore("ann", "a/1")
  bench.run(122)
  expect bench.checker.findings().is_empty()
  bench.run(1)
  expect bench.checker.findings().has(link("a/1"))
  expect bench.log() == "a/1@0 a/1@61 a/1@122 a/1@200 a/1@261 a/1@322"
}

test "a restore starts no check if the link wasn't dismissed, is shared, or is on no page" {
  var bench = Bench {}
  bench.publish("ann", ["a/1", "b/1", "c/1"])
  bench.publish("bob", ["b/1"])
  bench.run(200)
  for short in ["b/1", "c/1"] { bench.dismiss("ann", short) }
  bench.publish("ann", ["a/1", "b/1"])
  bench.requests.clear()
  for short in ["a/1", "b/1", "c/1", "d/1"] { bench.restore("ann", short) }
  bench.run(100)
  expect bench.log() == ""
  expect Set.of(bench.checker.findings().keys()) == Set.of([link("a/1"), link("b/1")])
}

test "a check that's under way serves a link that's restored" {
  var bench = Bench {}
  bench.held.add("a/1")
  bench.publish("ann", ["a/1"])
  bench.run(5)
  bench.dismiss("ann", "a/1")
  bench.restore("ann", "a/1")
  bench.held.clear()
  bench.run(100)
  expect bench.log() == "a/1@0 a/1@66"
}

test "a change that comes before a dismissed link's first request leaves it owed nothing" {
  var bench = Bench {}
  bench.publish("ann", ["a/1", "a/2"])
  bench.run(1)
  bench.dismiss("ann", "a/2")
  bench.change_page("a/2")
  bench.restore("ann", "a/2")
  bench.dismiss("ann", "a/2")
  bench.run(10)
  expect bench.log() == "a/1@0"
}

// What a visitor would find by following the link, on the web that these steps have made.
fn model_finding(steps: [Step], start: Spot) -> Finding? {
  var at = start, moved_to: Spot? = none, has_detoured = false
  for _ in 0..10 {
    match steps.last_where(step => step is :serve(spot, _) | :redirect(spot, _, _) and spot == at) {
      some(:redirect(_, next, is_permanent)) => {
        at = next
        has_detoured = has_detoured or not is_permanent
        if not has_detoured { moved_to = next }
      }
      some(:serve(_, weather)) => {
        if weather.answer is :failed(failure) { return :broken(failure) }
        return moved_to.map(spot => Finding.moved(link(spot.short)))
      }
      else => return :broken(:status(404))
    }
  }

  :broken(:redirect_loop)
}

test "whatever changes, hosts are paced and the findings catch up" (drawn: List<Step>) {
  steps = drawn.filter(
    step => step is not :serve(_, :busy | :own_trouble) | :redirect_to_hub(_) | :hold_spots(_)
  )
  var bench = Bench {}
  for step in steps {
    bench.perform(step)
    for spot in Spot.all {
      if bench.is_wanted(spot.short) { expect bench.checker.checks_of(link(spot.short)) == 1 }
    }
  }

  bench.run(4500)
  var expected = Map<Link, Finding>()
  for spot in Spot.all {
    if bench.is_wanted(spot.short) and model_finding(steps, spot) is some(finding) {
      expected[link(spot.short)] = finding
    }
  }

  expect bench.checker.findings() == expected
}

// The link is inconclusive or failing, so that it would earn retries.
test "a link that nobody wants gets a request exactly if it was hurried while somebody did" (
  drawn: List<Step>,
  is_failing: Bool,
) {
  steps = drawn.filter_map(step => match step {
    :change_page(_) => some(Step.change_page(:a1))
    :publish(_, _) | :recheck(_, _) | :dismiss(_, _) | :restore(_, _) => step.about_a1()
    :wait(_) | :tick | :restart => step
    else => none
  })

  var bench = Bench {}, may_be_owed = false, is_owed = false
  if not is_failing { bench.answers["a/1"] = :inconclusive }
  for owner in Owner.all { bench.publish(owner.client, ["a/1"]) }
  for step in steps + [:dismiss(:ann, :a1), :dismiss(:bob, :a1), :wait(70)] {
    was_wanted = bench.is_wanted("a/1")
    bench.requests.clear()
    bench.perform(step)
    if step is :recheck(owner, _) and bench.wants(owner.client, "a/1") {
      (may_be_owed, is_owed) = (true, true)
    }

    if step is :change_page(_) {
      if was_wanted { is_owed = true }
      if was_wanted or bench.dismissed.is_empty() { may_be_owed = true }
    }

    // A link that has left every page may or may not be remembered if it comes back.
    if not Owner.all.any(owner => bench.has(owner.client, "a/1")) { is_owed = false }
    if not was_wanted {
      expect bench.requests.size <= if may_be_owed { 1 } else { 0 }
    }

    if not bench.requests.is_empty() { (may_be_owed, is_owed) = (false, false) }
    if step is :wait(seconds) and seconds >= 3 { expect not is_owed }
  }
}

type Head = Int where 0 <= it <= 8

// Ann's link redirects to a/2, which works, or whose error waits for the probe. Its first check has
// had `head` seconds before the steps begin.
test "whoever comes to want a link, what's said of it is from after its page's last change" (
  head: Head,
  is_up: Bool,
  drawn: List<Step>,
) {
  steps = drawn.filter_map(step => match step {
    :change_page(spot) => some(Step.change_page(if spot is some(:a1 | :b1) { :a1 } else { :a2 }))
    :publish(_, _) | :recheck(_, _) | :dismiss(_, _) | :restore(_, _) => step.about_a1()
    :hold_spots(_) | :hold_hub(_) | :tick | :restart => step
    else => none
  })

  var bench = bench_with_probe(hub), changed_at = Map<Spot, Int>()
  bench.answers["a/1"] = detour("a/2")
  bench.answers["a/2"] = if is_up { :opaque } else { no_host }
  bench.publish("ann", ["a/1"])
  bench.publish("bob", [])
  bench.run(head)
  for step in steps.first_items(40) {
    if step is :change_page(some(spot)) { changed_at[spot] = bench.seconds }
    bench.perform(step)
  }

  bench.held.clear()
  bench.publish("bob", ["a/1"])
  bench.restore("bob", "a/1")

  // That's time for two checks, and not for a retry.
  bench.run(19)
  for spot, at in changed_at {
    expect bench.finished.any(exchange => exchange.short == spot.short and exchange.began >= at)
  }
}

// How many failures in a row count against a link, going only by what the web saw.
fn model_failures(short: Str, finished: [Exchange]) -> Int {
  var count = 0
  for exchange in finished {
    if exchange.short != short { continue }
    if exchange.is_one_of([:fine]) { count = 0 }
    if exchange.is_one_of([:missing]) { count += 1 }
    if exchange.is_one_of([:error, :hang])
        and finished.first_where(next => next.short == hub and next.began >= exchange.ended)
          is some(probe)
        and probe.is_one_of([:fine, :missing, :busy]) {
      count += 1
    }
  }

  count
}

test "an error counts exactly if the next probe is answered" (drawn: List<Step>) {
  steps = drawn.filter(step => step is :serve(_, _) | :serve_hub(_) | :hold_hub(_) | :wait(_))
  var bench = bench_with_probe(hub)
  for spot in Spot.all { bench.answers[spot.short] = no_host }
  bench.publish("ann", Spot.all.map(spot => spot.short))
  for step in steps.first_items(20) + [:hold_hub(false), :wait(200)] {
    bench.perform(step)
    for spot in Spot.all {
      failures = model_failures(spot.short, bench.finished)
      expect bench.checker.histories[link(spot.short)].is_failing() == (failures > 0)
      expect (bench.checker.findings().get(link(spot.short)) is some(:broken(_))) == (failures >= 3)
      expect bench.checker.checks_of(link(spot.short)) == 1
    }
  }

  // No error waits for long.
  errors =
    bench.finished.filter(exchange => exchange.short != hub and exchange.is_one_of([:error, :hang]))
  last_probe = bench.finished.last_where(exchange => exchange.short == hub)?.began else 0
  for error in errors { expect error.ended <= max(last_probe, bench.seconds - 15) }

  // Each probe serves an error that no earlier one could.
  var previous = -1
  for (short, at) in bench.requests {
    if short != hub { continue }
    expect errors.any(error => previous < error.ended <= at)
    previous = at
  }
}

type Pause = Int where 0 <= it <= 70

test "after the input ends, the work ends with its last request, and leaves nothing undone" (
  pause: Pause,
  drawn: List<Step>,
) {
  steps = drawn.filter(step => step is not :restart)  // A restart drops the answers that are due.
  var bench = bench_with_probe(hub)
  bench.pause = 1s * pause
  bench.publish("ann", Spot.all.map(spot => spot.short))
  for step in steps.first_items(30) { bench.perform(step) }

  ended_at = bench.seconds
  bench.held.clear()
  bench.checker.wind_down(bench.now())
  while not bench.checker.is_finished() {
    expect bench.seconds < 10_000
    bench.run(1)
  }

  expect bench.seconds == max(ended_at, bench.finished.last()?.ended else 0)
  expect bench.running.is_empty() and bench.counts().size == bench.recheck_count
  for _, linked in bench.published {
    for short in linked { expect not bench.checker.hurries.owes(link(short)) }
  }

  for wanted in bench.checker.sites.wanted_links() {
    expect not bench.checker.histories[wanted].is_undecided(policy)
  }
}

// What follows is a model of hurrying, which goes only by the lines and by what the web saw. Each
// spot answers for itself, or redirects to the hub. Bob always has all four. Ann has some, and may
// dismiss them.

// `last` is none while the check is waiting for the hub.
data Check { began: Int, was_redirected: Bool, last: Exchange? }

// `recheck` is its number, or none for a page's change. `left_at` is when each picked link first
// left Ann's pages.
data Hurry { at: Int, picked: List<Spot>, recheck: Int? = none, left_at: Map<Spot, Int> = Map() }

fn Bench.checks(self, spot: Spot) -> List<Check> {
  @finished.filter(exchange => exchange.short == spot.short).map(first => {
    if first.answer is not :redirect(_, _, _) {
      return Check { began: first.began, was_redirected: false, last: first }
    }

    last = @finished.first_where(next => next.short == hub and next.began >= first.ended)
    Check { began: first.began, was_redirected: true, last }
  })
}

fn Check.ended_in(self, kinds: [Weather]) -> Bool { @last is some(last) and last.is_one_of(kinds) }

const failing: List<Weather> = [:missing, :error, :hang]

fn model_leads_to_hub(checks: [Check]) -> Bool {
  checks.any(check => check.last is none)
    or (checks.last_where(check => check.ended_in(failing + [:fine]))?.was_redirected else false)
}

// Returns none until the answer is due.
fn Bench.model_answer(self, hurry: Hurry) -> (Int, Int, Int)? {
  var counted = List<Exchange>()
  for spot in hurry.picked {
    last = @checks(spot).first_where(check => check.began >= hurry.at)?.last
    if hurry.left_at.get(spot) is some(left_at)
        and not (last is some(done) and done.ended <= left_at) {
      continue
    }

    counted.push(try last)
  }

  (
    counted.count(last => last.is_one_of([:fine])),
    counted.count(last => last.is_one_of(failing)),
    counted.count(last => last.is_one_of([:busy, :own_trouble])),
  )
}

fn model_separated_failures(checks: [Check]) -> Int {
  var counted_at = List<Int>()
  for check in checks {
    last = check.last else break
    if last.is_one_of([:fine]) { counted_at.clear() }
    if last.is_one_of(failing) and counted_at.all(at => last.ended - at >= 60) {
      counted_at.push(last.ended)
    }
  }

  counted_at.size
}

// The links that a step hurries, if it's a line that hurries any.
fn Bench.model_hurry(self, step: Step) -> Hurry? {
  to_hub = Spot.all.filter(spot => model_leads_to_hub(@checks(spot)))
  match step {
    :change_page(some(spot)) => Hurry { at: @seconds, picked: [spot] }
    :change_page(none) => Hurry { at: @seconds, picked: to_hub }
    :recheck(owner, choice) => {
      chosen: List<Spot> = match choice {
        :listed => Spot.all.filter(spot => @checker.findings().has(link(spot.short)))
        :all => copy Spot.all
        :spot(spot) => [spot]
        :hub => to_hub
      }

      picked = chosen.filter(spot => @wants(owner.client, spot.short))
      Hurry { at: @seconds, picked, recheck: @recheck_count + 1 }
    }
    else => none
  }
}

test "hurried links get just the checks that they're owed, and each answer counts those" (
  drawn: List<Step>,
) {
  // Forty of these end before the first regular recheck.
  steps = drawn.filter_map(step => match step {
    :serve(_, _) | :serve_hub(_) | :redirect_to_hub(_) | :change_page(_) | :tick => some(step)
    :publish(_, linked) => :publish(:ann, linked)
    :recheck(_, choice) => :recheck(:ann, choice)
    :dismiss(_, spot) => :dismiss(:ann, spot)
    :restore(_, spot) => :restore(:ann, spot)
    :wait(seconds) => :wait(seconds % 71)
    else => none
  })

  var bench = Bench {}, hurries = List<Hurry>(), answers = Map<Text, (Int, Int, Int)>()
  for owner in Owner.all {
    bench.publish(owner.client, Spot.all.map(spot => spot.short))
  }

  for step in steps.first_items(40) + [:wait(70)] {
    if bench.model_hurry(step) is some(hurry) { hurries.push(hurry) }
    bench.perform(step)
    for edit hurry in hurries {
      for spot in hurry.picked {
        if not bench.has("ann", spot.short) { _ = hurry.left_at.get_or_insert(spot, bench.seconds) }
      }
    }

    for tally in bench.checker.take_answers() {
      expect not answers.has(tally.recheck)
      answers[tally.recheck] = (tally.working, tally.failing, tally.unknown)
    }

    for hurry in hurries {
      if hurry.recheck is some(number) {
        expect answers.get("{number}") == bench.model_answer(hurry)
      }
    }

    for spot in Spot.all {
      is_broken = bench.checker.findings().get(link(spot.short)) is some(:broken(_))
      expect is_broken == (model_separated_failures(bench.checks(spot)) >= 3)
      expect bench.checker.checks_of(link(spot.short)) == 1
    }
  }

  for spot in Spot.all {
    checks = bench.checks(spot)
    asked_at = hurries.filter(hurry => hurry.picked.has(spot)).map(hurry => hurry.at)

    // Each hop may wait behind its host's two other addresses.
    for at in asked_at { expect checks.any(check => at <= check.began <= at + 20) }
    for i in 1..checks.size {
      if checks[i - 1].ended_in([:fine]) {
        expect asked_at.any(at => checks[i - 1].began < at <= checks[i].began)
      }
    }
  }
}
