// The bench and the steps here are for the tests of the checker's parts too.
import ./rechecks { Selection }
import ./replies { Answer }

const policy = Policy { failures_needed: 3, retry_delay: 60s, recheck_delay: 1h }

data Exchange { short: Text, began: Int, ended: Int, answer: Answer }

// Drives a checker against a web whose answers take a second, unless they're held. An address such
// as http://a/1 is written "a/1", and one that `answers` lacks gives a 404.
type Bench {
  checker: Checker = Checker.new(policy, Pacer.new(2s, 8, Moment.epoch() - 2s)),
  answers: Map<Text, Answer> = Map(),
  held: Set<Text> = Set(),
  pause: Duration = 0s,  // what every answer asks for
  seconds: Int = 0,
  running: List<(Text, Int)> = [],
  requests: List<(Text, Int)> = [],
  finished: List<Exchange> = [],
  free_at: Map<Text, Int> = Map(),  // when each host will have had its gap
  // What the clients have sent, which a model goes by in place of the checker's own record.
  published: Map<Client, List<Text>> = Map(),
  dismissed: Set<(Client, Text)> = Set(),
  recheck_count: Int = 0,
}

fn link(short: Str) -> Link { links.parse("http://{short}") else panic("it's valid") }

fn host_in(short: Str) -> Str { short.cut('/').0 }

const no_host: Answer = :failed(:fetch_failed(6))

fn detour(short: Str) -> Answer { :redirect("http://{short}", false, false) }

fn bench_with_probe(short: Str) -> Bench {
  Bench { checker: Checker.new(policy, Pacer.new(2s, 8, Moment.epoch() - 2s), link(short).address) }
}

fn Bench.now(self) -> Moment { Moment.epoch() + 1s * @seconds }
fn Bench.log(self) -> Text { @requests.map(((short, at)) => "{short}@{at}").join(" ") }

fn Bench.publish(edit self, client: Client, linked: [Str]) {
  @published[client] = linked.map(short => copy short)
  page = Page { links: Set.of(linked.map(short => link(short))) }
  @checker.update_page(client, "http://site/", page, @now())
}

// Deletes a page of a client who has no links, which is always a change.
fn Bench.change_page(edit self, short: Str) {
  @checker.update_page("owner", link(short).address, none, @now())
}

// The rechecks are numbered from 1, and each answer has its number.
fn Bench.recheck(edit self, client: Client, selection: Selection) {
  @recheck_count += 1
  @checker.recheck(Recheck { client, selection, written: "{@recheck_count}" }, @now())
}

fn Bench.dismiss(edit self, client: Client, short: Str) {
  @dismissed.add((copy client, copy short))
  @checker.dismiss(client, link(short))
}

fn Bench.restore(edit self, client: Client, short: Str) {
  @dismissed.swap_remove((copy client, copy short))
  @checker.restore(client, link(short), @now())
}

fn Bench.has(self, client: Client, short: Str) -> Bool {
  @published.get(client) is some(linked) and linked.has(short)
}

fn Bench.wants(self, client: Client, short: Str) -> Bool {
  @has(client, short) and not @dismissed.has((copy client, copy short))
}

fn Bench.is_wanted(self, short: Str) -> Bool {
  @published.any((client, _) => @wants(client, short))
}

// Every test checks the pacing, as the hosts see it. A host's gap starts again with each second
// that its request runs, so it holds for a request that's held, or that a restart cuts off.
fn Bench.run(edit self, seconds: Int) {
  for _ in 0..seconds {
    while @checker.start_request(@now()) is some(address) {
      short = address.trim_prefix("http://")
      expect @seconds >= (@free_at.get(host_in(short)) else 0)
      @requests.push((copy short, @seconds))
      @running.push((copy address, @seconds))
      @free_at[host_in(short)] = @seconds + 1 + 2
    }

    @seconds += 1
    for (address, began) in replace(edit @running, []) {
      short = address.trim_prefix("http://")
      @free_at[host_in(short)] = @seconds + 2
      if @held.has(short) {
        @running.push((address, began))
        continue
      }

      answer = @answers.get(short) else :failed(:status(404))
      _ = @checker.finish_request(address, Reply { answer, pause: @pause }, @now())
      @finished.push(Exchange { short, began, ended: @seconds, answer })
    }
  }
}

fn Bench.restart(edit self) {
  progress = @checker.progress(@now())
  known = Sites.new(copy @checker.sites.by_client)
  @checker = Checker.new(policy, Pacer.new(2s, 8, @now()))
  @checker.resume(known, progress, @now())
  @running.clear()
}

// The counts of working, failing and unknown links in each new answer.
fn Bench.counts(edit self) -> List<(Int, Int, Int)> {
  @checker.take_answers().map(tally => (tally.working, tally.failing, tally.unknown))
}

// How many checks of a link are booked or under way. With none it would never be checked again, and
// with two it would be checked twice.
fn Checker.checks_of(self, wanted: Link) -> Int {
  trails = (@queued.values() + @fetching.values()).flat_map(shared => shared)
  booked = if @schedule.due_at(wanted) is none { 0 } else { 1 }
  booked
    + trails.count(trail => trail.link == wanted)
    + (@probe.waiting + @probe.under_way).count(error => error.trail.link == wanted)
}

// The generated tests share what follows. Clients link to four spots.
table Spot | short: Str {
  a1       | "a/1"
  a2       | "a/2"
  b1       | "b/1"
  b2       | "b/2"
}

// No client links to this. It's the probe, or a place that redirects lead to.
const hub = "a/hub"

table Owner | client: Client {
  ann       | "ann"
  bob       | "bob"
}

table Weather | answer: Answer {
  fine        | :opaque
  missing     | :failed(:status(404))
  busy        | :throttled
  error       | :failed(:fetch_failed(6))
  hang        | :failed(:timed_out)
  own_trouble | :inconclusive
}

fn Exchange.is_one_of(self, kinds: [Weather]) -> Bool { kinds.any(kind => kind.answer == @answer) }

type Choice = listed | all | spot(Spot) | hub

// Each test picks out the steps that its model knows. A `where` would do that too, but the lists
// that are generated for one are less varied.
type Step =
  // The web changes.
  | serve(Spot, Weather)
  | serve_hub(Weather)
  | redirect(from: Spot, to: Spot, is_permanent: Bool)
  | redirect_to_hub(Spot)
  | hold_spots(Bool)
  | hold_hub(Bool)
  // A line comes.
  | publish(Owner, List<Spot>)
  | change_page(Spot?)  // None is the hub.
  | recheck(Owner, Choice)
  | dismiss(Owner, Spot)
  | restore(Owner, Spot)
  // Time passes.
  | wait(seconds: u8)
  | tick
  | restart

// Skips a line that the worker would refuse.
fn Bench.perform(edit self, step: Step) {
  match step {
    :serve(spot, weather) => @answers[spot.short] = weather.answer
    :serve_hub(weather) => @answers[hub] = weather.answer
    :redirect(from, to, is_permanent) =>
      @answers[from.short] = :redirect("http://{to.short}", is_permanent, false)
    :redirect_to_hub(spot) => @answers[spot.short] = detour(hub)
    :hold_spots(is_held) => for spot in Spot.all { @set_held(spot.short, is_held) }
    :hold_hub(is_held) => @set_held(hub, is_held)
    :publish(owner, linked) => @publish(owner.client, linked.map(spot => spot.short))
    :change_page(spot) => @change_page(spot?.short else hub)
    :recheck(owner, choice) => if @published.has(owner.client) {
      @recheck(owner.client, choice.selection())
    }
    :dismiss(owner, spot) => if @has(owner.client, spot.short) {
      @dismiss(owner.client, spot.short)
    }
    :restore(owner, spot) => if @published.has(owner.client) { @restore(owner.client, spot.short) }
    :wait(seconds) => @run(seconds)
    :tick => @run(1)
    :restart => @restart()
  }
}

fn Bench.set_held(edit self, short: Str, is_held: Bool) {
  if is_held { @held.add(short) } else { @held.swap_remove(short) }
}

fn Choice.selection(self) -> Selection {
  match self {
    :listed => :listed
    :all => :all
    :spot(spot) => :leading_to(link(spot.short).address)
    :hub => :leading_to(link(hub).address)
  }
}

test "a failure is confirmed, and cleared by a later recheck" {
  var bench = Bench {}
  bench.publish("ann", ["a/1"])
  bench.run(122)
  expect bench.checker.findings().is_empty()
  bench.run(1)
  expect bench.checker.findings().get(link("a/1")) == :broken(:status(404))
  bench.answers["a/1"] = :opaque
  bench.run(3601)
  expect bench.log() == "a/1@0 a/1@61 a/1@122 a/1@3723" and bench.checker.findings().is_empty()
}

test "a retry starts when it's due, and no sooner" {
  var bench = Bench {}
  bench.publish("ann", ["a/1"])
  bench.run(1)
  due = bench.now() + 60s
  expect bench.checker.start_request(due - 1us) is none
  expect bench.checker.start_request(due) == "http://a/1"
}

test "the next wake is for a host's turn or a due check, whichever comes first" {
  var bench = Bench {}
  bench.publish("ann", ["a/1", "a/2"])
  bench.run(1)
  expect bench.checker.next_wake() == bench.now() + 2s
  bench.checker.pacer.finish("a", bench.now(), 1h)
  expect bench.checker.next_wake() == bench.now() + 60s
}

test "a link that's removed isn't fetched again, and is forgotten" {
  var bench = Bench {}
  bench.publish("ann", ["a/1", "a/2", "a/3"])
  bench.run(1)
  bench.publish("ann", [])
  bench.run(100)
  expect bench.requests.size == 1 and bench.checker.histories.is_empty()
}

test "a link that's removed while it's being fetched is forgotten" {
  var bench = Bench {}
  bench.held.add("a/1")
  bench.publish("ann", ["a/1"])
  bench.run(1)
  bench.publish("ann", [])
  bench.held.clear()
  bench.run(1)
  expect bench.checker.histories.is_empty() and bench.checker.next_wake() is none
}

test "saving a page again and again doesn't hurry its retries" {
  var bench = Bench {}
  for _ in 0..10 {
    bench.publish("ann", [])
    bench.publish("ann", ["a/1"])
    bench.run(10)
  }

  expect bench.log() == "a/1@0 a/1@61"
}

test "winding down waits for retries, but not for rechecks or a host that's always busy" {
  var bench = Bench {}
  bench.answers["b/1"] = :opaque
  bench.answers["c/1"] = each(Answer.inconclusive, :throttled)
  bench.publish("ann", ["a/1", "b/1", "c/1"])
  bench.run(5)
  bench.checker.wind_down(bench.now())
  bench.run(117)
  expect not bench.checker.is_finished()
  bench.run(1)
  expect bench.checker.is_finished() and bench.checker.next_wake() is none
}

test "winding down keeps a recheck that's already due" {
  var bench = Bench {}
  bench.answers["a/1"] = :opaque
  bench.publish("ann", ["a/1"])
  bench.run(3601)
  bench.checker.wind_down(bench.now())
  bench.run(1)
  expect bench.log() == "a/1@0 a/1@3601" and bench.checker.is_finished()
}

// What a visitor would find by following the link, on the web that these steps have made.
fn model_finding(steps: [Step], start: Spot) -> Finding? {
  var at = start, moved_to: Spot? = none, has_detoured = false
  for _ in 0..10 {
    match steps.last_where(step => step is :serve(spot, _) | :redirect(spot, _, _) and spot == at) {
      some(:redirect(_, next, is_permanent)) => {
        at = next
        has_detoured = has_detoured or not is_permanent
        if not has_detoured { moved_to = next }
      }
      some(:serve(_, weather)) => {
        if weather.answer is :failed(failure) { return :broken(failure) }
        return moved_to.map(spot => Finding.moved(link(spot.short)))
      }
      else => return :broken(:status(404))
    }
  }

  :broken(:redirect_loop)
}

test "whatever changes, hosts are paced and the findings catch up" (drawn: List<Step>) {
  steps = drawn.filter(
    step => step is not :serve(_, :busy | :own_trouble) | :redirect_to_hub(_) | :hold_spots(_)
  )
  var bench = Bench {}
  for step in steps {
    bench.perform(step)
    for spot in Spot.all {
      if bench.is_wanted(spot.short) { expect bench.checker.checks_of(link(spot.short)) == 1 }
    }
  }

  bench.run(4500)
  var expected = Map<Link, Finding>()
  for spot in Spot.all {
    if bench.is_wanted(spot.short) and model_finding(steps, spot) is some(finding) {
      expected[link(spot.short)] = finding
    }
  }

  expect bench.checker.findings() == expected
}

type Pause = Int where 0 <= it <= 70

test "after the input ends, the work ends with its last request, and leaves nothing undone" (
  pause: Pause,
  drawn: List<Step>,
) {
  steps = drawn.filter(step => step is not :restart)  // A restart drops the answers that are due.
  var bench = bench_with_probe(hub)
  bench.pause = 1s * pause
  bench.publish("ann", Spot.all.map(spot => spot.short))
  for step in steps.first_items(30) { bench.perform(step) }

  ended_at = bench.seconds
  bench.held.clear()
  bench.checker.wind_down(bench.now())
  while not bench.checker.is_finished() {
    expect bench.seconds < 10_000
    bench.run(1)
  }

  expect bench.seconds == max(ended_at, bench.finished.last()?.ended else 0)
  expect bench.running.is_empty() and bench.counts().size == bench.recheck_count
  for _, linked in bench.published {
    for short in linked { expect not bench.checker.hurries.owes(link(short)) }
  }

  for wanted in bench.checker.sites.wanted_links() {
    expect not bench.checker.histories[wanted].is_undecided(policy)
  }
}
