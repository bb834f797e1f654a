// linkcheck --fetch PROGRAM --folder FOLDER [OPTIONS] < PAGES
import cli
import io
import sockets
import ./checker { Checker }
import ./fetcher { CannotRun, Fetcher }
import ./folders { Damaged, Folder, InUse }
import ./histories { FailureCount, History, Policy }
import ./links
import ./worker

// Every request takes the one route that's paced.
claim never uses programs except [Fetcher.fetch]
claim never uses Fetcher.fetch except [worker.fetch_each]

// Every check's outcome takes the one route that waits for the probe.
claim never uses History.record except [Checker.finish_request]

// Checks the links on the pages that arrive on standard input, and keeps a report for each client.
data Arguments {
  fetch: cli.Setting,  // the program that's given an address, and prints the response
  folder: cli.File,  // where to keep the reports, and the worker's own files
  gap: Pause = 2s,  // the pause between two requests to one host
  jobs: Jobs = 8,  // how many hosts to ask at once
  failures: FailureCount = 3,  // how many failures in a row make a link broken
  retry: Delay = 10m,  // the time between those failures
  recheck: Delay = 24h,  // how often to check every link again
  timeout: Delay = 30s,  // the time limit for one request
  read_limit: ByteCount = 8_000_000,  // how much of a response to read
  probe: WebAddress?,  // an address that's always up, which tells being offline from a dead host
}

Arguments is cli.Cli {
  fetch as "--fetch PROGRAM"
  folder as "--folder FOLDER"
  read_limit as "--read-limit BYTES"
  probe as "--probe ADDRESS"
}

type Pause = Duration where 0s <= it, "can't be negative"
type Delay = Duration where 0s < it, "must be more than 0s"
type Jobs = Int where 1 <= it <= 1000  // Each is a process.
type ByteCount = Int where 1 <= it
type WebAddress = Text where links.parse(it) is not none, "must be an http or https address"

fn Arguments.options(self) -> worker.Options {
  worker.Options {
    fetcher: Fetcher { program: @fetch.setting(), timeout: @timeout, read_limit: @read_limit },
    policy: Policy { failures_needed: @failures, retry_delay: @retry, recheck_delay: @recheck },
    gap: @gap,
    jobs: @jobs,
    probe: @probe.map(written => links.parse(written)?.address else panic("it's a web address")),
  }
}

fn work(arguments: Arguments) -> u8 {
  has_lost_nothing = worker.run(Folder.open(arguments.folder.path()), arguments.options()) catch e {
    return match e {
      InUse(_) => io.report(3, "linkcheck: another worker is using {arguments.folder}")
      CannotRun(cause) =>
        io.report(3, "linkcheck: can't run {arguments.fetch.text()}: {cause.reason}")
      Damaged(damaged) => io.report(3, "linkcheck: {damaged.file} is damaged in {arguments.folder}")
      io.Error(cause) => io.report(3, "linkcheck: {cause}")
    }
  }

  if has_lost_nothing { 0 } else { 1 }
}

fn main() -> u8 {
  arguments = cli.read<Arguments>("linkcheck") catch e { return cli.report(e) }

  // A signal cancels the work, which then stops its fetch commands and saves.
  (exit_code, received) = sockets.until_signal([:int, :term, :hup], 30s, () => work(arguments))
  if received is some(signal) { Signals.exit_with_signal(signal) }
  exit_code
}
