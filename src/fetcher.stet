// Runs the operator's fetch command, and tells a link's failures from the command's own.
import exec
import system
import ./replies { Ending, Reply }

pub data Fetcher { program: Setting, timeout: Duration, read_limit: Int }

// The command is missing, or isn't a program, so no link can be checked.
pub data CannotRun { reason: LogLine }

// The command started, wasn't killed by anyone else, and owned up to no trouble.
spec fn did_its_job(status: exec.ExitStatus) -> Bool {
  status is :exited(_) | :timed_out | :too_large and status is not :exited(75 | 126 | 127)
}

spec fn is_whole(run: exec.RunResult) -> Bool { run.status is :exited(0) and run.complete }

pub fn Fetcher.fetch(self, address: Str) -> Reply {
  // Trouble on our own side says nothing about a link.
  claim if succeeds and result.answer is not :inconclusive {
    (any exec.run returned run { did_its_job(run.status) })
      or any exec.run failed error { did_its_job(error.result.status) }
  }

  // A page is taken to be all there only if the command succeeded, and all that it printed was
  // read.
  claim if succeeds and result.answer is :html(_, none) {
    (any exec.run returned run { is_whole(run) })
      or any exec.run failed error { is_whole(error.result) }
  }

  // A turn runs one command, and nothing that the command starts is left running.
  claim exec.run.calls.size == 1
  claim before exec.run(_, options) { options.group == :tree(0s) }

  // The command may be a script. In a tree, whatever it starts ends with it, so no request outlasts
  // its host's turn. An address begins with http, so it can't be taken for an option.
  options = exec.Start { error: :inherit, group: :tree(0s) }
  command: Command = "{@program} {exec.any_argument(address)}"
  run = exec.run(command, options, @timeout, @read_limit) catch e { e.result }

  ending: Ending = match run.status {
    :exited(0) if run.complete => :whole
    :exited(0) => {
      Log.line("can't check anchors in {address}: the fetch command left a process behind")
      :cut_by_us
    }
    :too_large => :cut_by_us
    :timed_out => :interrupted(:timed_out)
    // 75 is EX_TEMPFAIL, and a shell gives the other two for a program that it can't run.
    :exited(75 | 126 | 127) => return inconclusive(address, run, "exited with {run.code()}")
    :exited(code) => :interrupted(:fetch_failed(code))
    :killed(signal) => return inconclusive(address, run, "was killed by signal {signal}")
    :needs_terminal => return inconclusive(address, run, "needs a terminal")
    :canceled => return Reply { answer: :inconclusive }
    :not_runnable => fail CannotRun { reason: "it isn't a program" }
    :failed(cause) => {
      if cause is :missing | :denied { fail CannotRun { reason: "{cause}" } }
      return inconclusive(address, run, "didn't start: {cause}")
    }
  }

  if replies.read(run.unchecked_output, ending, Clock.now()) is some(reply) {
    // These two come from our own proxy or network, and not from the link's host.
    :failed(:status(407 | 511)) = reply.answer else return reply
    return inconclusive(address, run, "was told to sign in to a proxy or a network")
  }

  if ending is :interrupted(failure) { return Reply { answer: :failed(failure) } }
  inconclusive(address, run, "printed no HTTP response")
}

// The run says nothing about the link, but a pause that the host asked for is still owed.
fn inconclusive(address: Str, run: exec.RunResult, reason: LogLine) -> Reply {
  Log.line("couldn't check {address}: the fetch command {reason}")
  pause = replies.read(run.unchecked_output, :whole, Clock.now())?.pause else 0s
  Reply { answer: :inconclusive, pause }
}
