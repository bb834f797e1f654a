fn second(count: Int) -> Moment { Moment.epoch() + 1s * count }

// An address such as http://a/1 is written "a1".
fn Pacer.add_short(edit self, short: Str) { @add("http://{short[..1]}/{short[1..]}") }

fn Pacer.is_idle(self) -> Bool {
  @busy.is_empty() and @lanes.all((_, lane) => lane.waiting.is_empty())
}

fn pacer_with(addresses: [Str], max_running: Size = 8) -> Pacer {
  var pacer = Pacer.new(2s, max_running, second(-2))
  for address in addresses { pacer.add_short(address) }
  pacer
}

fn Pacer.start_all(edit self, at: Int) -> Text {
  var started = List<Text>()
  while @next_turn() is some(turn) and @start(turn.host, second(at)) is some(address) {
    started.push(address.trim_prefix("http://").replace("/", ""))
  }

  started.join(" ")
}

test "hosts run side by side, and each pauses after its request ends" {
  var pacer = pacer_with(["a1", "a2", "b1"])
  expect pacer.start_all(-1) == ""
  expect pacer.start_all(0) == "a1 b1"
  expect pacer.start_all(9) == ""
  pacer.finish("a", second(10), 0s)
  expect pacer.next_turn()?.at == second(12)
  expect pacer.start_all(11) == ""
  expect pacer.start_all(12) == "a2"
}

test "a host that asks for longer gets it, and holds up no other" {
  var pacer = pacer_with(["a1", "a2"])
  expect pacer.start_all(0) == "a1"
  pacer.finish("a", second(0), 1m)
  pacer.add_short("b1")
  expect pacer.start_all(59) == "b1"
  expect pacer.start_all(60) == "a2"
}

test "a host with a long line takes turns with the others" {
  var pacer = pacer_with(["a1", "a2", "b1"], max_running: 1)
  expect pacer.start_all(0) == "a1"
  pacer.finish("a", second(0), 0s)
  expect pacer.start_all(5) == "b1"
}

test "an idle host is forgotten only after its pause" {
  var pacer = pacer_with(["a1", "b1", "c1"])
  _ = pacer.start_all(0)
  pacer.finish("a", second(0), 0s)
  pacer.finish("b", second(1), 0s)
  pacer.finish("c", second(2), 0s)
  expect pacer.is_idle() and not pacer.lanes.has("a")
  pacer.add_short("a2")
  pacer.add_short("b2")
  expect pacer.start_all(2) == "a2"
}

test "a skipped request costs no pause" {
  var pacer = pacer_with(["a1", "a2"])
  pacer.skip("a")
  expect pacer.start_all(0) == "a2"
}

test "only the pauses that hosts asked for, and that aren't over, are passed on" {
  var pacer = pacer_with(["a1", "b1", "c1", "d1"])
  _ = pacer.start_all(0)
  pacer.finish("a", second(0), 1s)
  pacer.finish("b", second(0), 1m)
  pacer.finish("c", second(0), 0s)
  expect pacer.asked_pauses(second(0)) == Map.of_pairs([("a", second(1)), ("b", second(60))])
  expect pacer.asked_pauses(second(1)).keys() == ["b"]
}
