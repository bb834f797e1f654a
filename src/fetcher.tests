import exec { FakeExec, FakeStreams, Script, Scripts }
import system { FakeLog }
import ./replies { Answer }

with Exec, Scripts = FakeExec.new(), Net = FakeStreams.new(), Log = FakeLog.new()

const address = "https://a.example/Caf%C3%a9?a=$(b)&c"
const page = "HTTP/1.1 200 OK\r\ncontent-type: text/html\r\n\r\n<p id=a>"

fn reply_of(script: Script) -> Reply {
  Exec.register("fetch", script)
  Fetcher { program: "fetch", timeout: 30s, read_limit: 1000 }.fetch(address)
}

fn answer_of(script: Script) -> Answer { reply_of(script).answer }

test "the command gets the address as its one argument" {
  expect answer_of(Script { steps: [:stdout(page)] }) == :html(Set.of(["a"]), none)
  expect Exec.calls == [["fetch", address]]
}

test "an error or a hang is the link's failure" {
  expect answer_of(Script { code: 6 }) == :failed(:fetch_failed(6))
  expect answer_of(Script { steps: [:sleep(1h)], ignores_signals: true }) == :failed(:timed_out)
}

test "what came before an error, a hang or the read limit is used" {
  expect answer_of(Script { steps: [:stdout("HTTP/1.1 404\n\n")], code: 22 })
    == :failed(:status(404))
  expect answer_of(Script { steps: [:stdout(page), :sleep(1h)] })
    == :html(Set.of(["a"]), :timed_out)
  expect answer_of(Script { steps: [:stdout(page + " ".repeat(1000))] }) == :opaque
}

test "a read limit that cuts off the headers isn't blamed on the link" {
  output = "HTTP/1.1 404\nx: {"y".repeat(1000)}\n\n"
  expect answer_of(Script { steps: [:stdout(output)] }) == :inconclusive and Log.lines.size == 1
}

test "the command's own trouble is logged, and isn't blamed on the link" {
  script = each(Script { code: each(75, 126, 127) }, Script { steps: [:stdout("<html>")] })
  expect answer_of(script) == :inconclusive and Log.lines.size == 1
}

test "a command that's killed isn't believed, whatever it printed" {
  Exec.wait.answer_next(:killed(each(9, 11, 15)))
  output = each("", page, "HTTP/1.1 404\n\n")
  expect answer_of(Script { steps: [:stdout(output)] }) == :inconclusive and Log.lines.size == 1
}

test "a command that the system has no room to start isn't blamed on the link" {
  Exec.spawn.answer_next(:failed(each(:busy, :too_many, :too_large, :other)))
  expect answer_of(Script {}) == :inconclusive and Log.lines.size == 1
}

test "a proxy or a network that wants us to sign in isn't blamed on the link" {
  output = "HTTP/1.1 {each(407, 511)} Sign In\n\n"
  expect answer_of(Script { steps: [:stdout(output)] }) == :inconclusive and Log.lines.size == 1
}

test "a host's pause is kept, however the command ends" {
  steps: List<exec.ScriptStep> = [:stdout("HTTP/1.1 429\nRetry-After: 300\n\n")]
  (is_killed, code) = (each(false, true), each(0, 18, 75))
  if is_killed { Exec.wait.answer_next(:killed(9)) }
  answer: Answer = if is_killed or code == 75 { :inconclusive } else { :throttled }
  expect reply_of(Script { steps, code }) == Reply { answer, pause: 5m }
}

test "a command that can't be run is an error" {
  expect answer_of(Script { runnable: false }) fails CannotRun { .. }
  Exec.spawn.answer_next(:failed(each(:missing, :denied)))
  expect answer_of(Script {}) fails CannotRun { .. }
}
