// Runs the checker. One task owns all the state, and hears through a queue from the task that reads
// pages and from those that fetch. Another prints the answers to rechecks.
import io
import json
import queue
import tasks
import ./checker { Checker, Progress }
import ./edits { BadLine, Command, Edit }
import ./fetcher { CannotRun, Fetcher }
import ./folders { Checkpoint, Folder }
import ./histories { Policy }
import ./links { Link }
import ./pacing { Pacer }
import ./rechecks { Tally }
import ./replies { Reply }
import ./reports
import ./sites { Client, Sites }
import ./version_1

// Changes are gathered for this long, and then written together.
const save_delay = 2s

// A checkpoint is large, so checks that make no new revision can wait this long. If a crash loses
// them, they're just made again.
const checkpoint_delay = 1m

// How many events may be waiting for the worker.
const max_events = 64

pub data Options { fetcher: Fetcher, policy: Policy, gap: Duration, jobs: Size, probe: Text? }

type Event =
  | edited(Edit)
  | command(Command, line_number: Int)
  | input_skipped
  | input_ended
  | fetched(address: Text, Reply)
  | cannot_fetch(CannotRun)

type Worker {
  checker: Checker,
  began_at: Moment,
  began: MonotonicTime,
  save_at: Moment?,
  checkpoint_at: Moment? = none,
  saved_revision: Int? = none,  // the checker's, as of this run's last checkpoint
  edited_clients: Set<Client> = Set(),
  has_skipped_input: Bool = false,
  stopped_by: CannotRun? = none,
}
  claim if @saved_revision is some(saved) { saved <= @checker.revision }

// Works until the input has ended and every link is decided. Returns false if any input was
// skipped, or an answer was lost.
pub fn run(folder: Folder, options: Options) -> Bool {
  var worker = Worker.load(folder, options)

  // There's always room for an answer, so a slow reader holds up no check and no save.
  queue.Queue<Tally>.new(Size.max_items()).with_handle(answers => {
    (_, has_printed_all) = tasks.all(
      () => {
        worker.run(folder, options, answers)
        queue.close(answers)
      },
      () => print_each(answers),
    )
    has_printed_all and not worker.has_skipped_input
  })
}

fn Worker.run(
  edit self,
  folder: Folder,
  options: Options,
  answers: fn(take queue.Request<Tally>) -> queue.Response<Tally>,
) {
  // The pacer allows only `jobs` requests at once, so each finds room and a free task.
  queue.Queue<Text>.new(options.jobs).with_handle(requests => {
    queue.Queue<Event>.new(max_events).with_handle(events => {
      _ = tasks.cancel_when(
        () => @serve(folder, requests, events, answers),
        () => {
          _ = tasks.all(
            () => read_edits(events),
            () => tasks.each_index(
              options.jobs,
              _ => fetch_each(options.fetcher, requests, events),
            ),
          )
        },
      )
    })
  })
}

// Returns false if an answer couldn't be printed.
fn print_each(answers: fn(take queue.Request<Tally>) -> queue.Response<Tally>) -> Bool {
  var has_printed_all = true
  while queue.pop(answers) is :ok(tally) {
    io.write_stdout("{json.encode(tally)}\n") catch e {
      if tasks.is_canceled() { return false }
      Log.line("couldn't print the answer to a recheck for {tally.client}: {e}")
      has_printed_all = false
    }
  }

  has_printed_all
}

fn read_edits(events: fn(take queue.Request<Event>) -> queue.Response<Event>) {
  var line_number = 0
  io.each_stdin_line(line => {
    line_number += 1
    if not line.trim().is_empty() { _ = queue.put(events, event_of(line, line_number)) }
  }) catch e {
    if tasks.is_canceled() { return }
    Log.line("couldn't read the rest of the input: {e}")
    _ = queue.put(events, :input_skipped)
  }

  _ = queue.put(events, :input_ended)
}

fn event_of(line: [u8], line_number: Int) -> Event {
  input = edits.parse(line) catch e {
    log_skipped(line_number, e.reason)
    return :input_skipped
  }

  match take input {
    :edited(change) => :edited(change)
    :command(command) => :command(command, line_number)
  }
}

fn log_skipped(line_number: Int, reason: LogLine) {
  Log.line("skipped line {line_number}: {reason}")
}

fn fetch_each(
  fetcher: Fetcher,
  requests: fn(take queue.Request<Text>) -> queue.Response<Text>,
  events: fn(take queue.Request<Event>) -> queue.Response<Event>,
) {
  // Only what the worker sent is fetched, and just once.
  claim before Fetcher.fetch(_, address) {
    last queue.pop<Text> returned :ok(address)
      and Fetcher.fetch.calls.size + 1 == queue.pop<Text>.calls.size
  }

  // A request is reported as over only when it is.
  claim before queue.put<Event>(_, event) {
    if event is :fetched(address, reply) {
      last Fetcher.fetch(_, address) returned got and identical(got, reply)
    }
  }

  while queue.pop(requests) is :ok(address) {
    event = Event.fetched(address, fetcher.fetch(address)) catch e { :cannot_fetch(e) }

    // A request that a signal cut short says nothing about its link.
    if tasks.is_canceled() or not queue.put(events, event) { return }
  }
}

fn Worker.load(folder: Folder, options: Options) -> Worker {
  // The rules are kept with the gap, the policy and the probe that the operator asked for.
  claim before Pacer.new(gap, _, _) { gap == options.gap }
  claim before Checker.new(policy, _, probe) { policy == options.policy and probe == options.probe }

  known = Sites.new(folder.load_sites())
  last = folder.load_checkpoint()
    else Checkpoint { progress: Progress {}, worker_time: Clock.now(), system_time: Clock.now() }

  // The worker's clock goes on from where it stopped, and never runs backward.
  now = last.worker_time + max(Clock.now() - last.system_time, 0s)
  began = Clock.monotonic()
  var resumed =
    Checker.new(options.policy, Pacer.new(options.gap, options.jobs, now), options.probe)
  resumed.resume(known, last.progress, now)

  // The last run may have been killed before it wrote the reports.
  Worker { checker: resumed, began_at: now, began, save_at: now }
}

// Setting the system's clock doesn't move this one, so it can't shorten a pause or a delay.
fn Worker.now(self) -> Moment {
  claim any Clock.monotonic() returned reading { result == @began_at + (reading - @began) }

  @began_at + (Clock.monotonic() - @began)
}

fn Worker.serve(
  edit self,
  folder: Folder,
  requests: fn(take queue.Request<Text>) -> queue.Response<Text>,
  events: fn(take queue.Request<Event>) -> queue.Response<Event>,
  answers: fn(take queue.Request<Tally>) -> queue.Response<Tally>,
) {
  // An address is sent only when the checker has just allowed it, given the clock's time.
  claim before queue.put<Text>(_, address) { last Checker.start_request returned some(address) }
  claim before Checker.start_request(_, now) { last Worker.now returned now }

  // It isn't sent twice on one leave.
  claim before queue.put<Text>(_, _) {
    after queue.put<Text>(_, _) returned _ { Checker.start_request called }
  }

  while not @checker.is_finished() and not tasks.is_canceled() {
    // Events that come together are handled together, so that their answers share one save.
    if tasks.limit_waits(@time_to_wait(), () => queue.pop_many(events, max_events)) is :ok(batch) {
      for event in take batch { @handle(event) }
    }

    if @stopped_by is not none { break }
    while @checker.start_request(@now()) is some(address) { _ = queue.put(requests, address) }
    if @checker.has_answers() { @answer(folder, answers) }
    if @save_at is some(at) and at <= @now() { @save(folder) }
    if @checkpoint_at is some(at) and at <= @now() { @save_checkpoint(folder) }
  }

  // However the work ends, the pages that have been read are on the reports.
  for event in queue.drain(events) { @handle(event) }
  @save(folder)
  @save_checkpoint(folder)
  if @stopped_by is some(cause) { fail cause }
}

fn Worker.answer(
  edit self,
  folder: Folder,
  answers: fn(take queue.Request<Tally>) -> queue.Response<Tally>,
) {
  // An answer is given only once the reports on disk show its results.
  claim before queue.put<Tally>(_, _) { Worker.save returned _ }

  @save(folder)
  for tally in @checker.take_answers() { _ = queue.put(answers, tally) }
}

fn Worker.time_to_wait(self) -> Duration {
  wake =
    [@checker.next_wake(), @save_at, @checkpoint_at].filter_map(at => at).min() else return forever
  wake - @now()
}

fn Worker.handle(edit self, take event: Event) {
  // A reply is always passed on, with its own address and the clock's time.
  claim if old event is :fetched(_, _) { Checker.finish_request called }
  claim before Checker.finish_request(_, address, reply, now) {
    identical(old event, :fetched(address, reply)) and last Worker.now returned now
  }

  // So is an edit, after which that client's page is as the edit says.
  claim if old event is :edited(change) {
    @checker.sites.by_client.has(change.client)
      and @checker.sites.by_client[change.client].pages.get(change.address) == change.page
  }

  // A link that's on one of the client's pages is dismissed when it's asked for.
  claim if old event is :command(:dismiss(client, link), _)
      and (old @checker.sites.by_client).get(client) is some(site)
      and any _, page in site.pages { page.links.has(link) } {
    @checker.sites.is_dismissed(client, link) and @edited_clients.has(client)
  }

  // It stays dismissed until that client restores it, and nothing else dismisses a link.
  claim every client: Client {
    every link: Link {
      if old event is :command(:restore(by, named), _) and by == client and named == link {
        not @checker.sites.is_dismissed(client, link)
      } else if (old @checker.sites).is_dismissed(client, link) {
        @checker.sites.is_dismissed(client, link)
      } else {
        not @checker.sites.is_dismissed(client, link)
          or (old event is :command(:dismiss(by, named), _) and by == client and named == link)
      }
    }
  }

  // A hurry puts the saved checks out of date. So do a new finding, and a reply that clears a
  // link's failures or 429s.
  claim @checker.hurries.latest == old @checker.hurries.latest
    or @saved_revision != @checker.revision
  claim @checker.has_same_findings(old @checker) or @saved_revision != @checker.revision
  claim if old event is :fetched(_, _) and @checker.has_cleared(old @checker) {
    @saved_revision != @checker.revision
  }

  // A save is then due within two seconds, as it is after any event.
  claim last Worker.now returned now and @save_at is some(at) and at <= now + 2s

  now = @now()
  match take event {
    :edited(change) => @apply(change, now)
    :command(command, line_number) => @carry_out(command, now) catch e {
      log_skipped(line_number, e.reason)
      @has_skipped_input = true
    }
    :input_skipped => @has_skipped_input = true
    :input_ended => @checker.wind_down(now)
    :fetched(address, reply) => {
      for link in @checker.finish_request(address, reply, now) {
        Log.line("couldn't check {link.text()}: the probe failed too, so we seem to be offline")
      }

      // Checking again wouldn't bring back a host's pause.
      delay = if reply.pause > 0s { save_delay } else { checkpoint_delay }
      bring_forward(edit @checkpoint_at, now + delay)
    }
    :cannot_fetch(cause) => @stopped_by = cause
  }

  bring_forward(edit @save_at, now + save_delay)
}

fn Worker.apply(edit self, take change: Edit, now: Moment) {
  claim @checker.sites.by_client.has(old change.client)
    and @checker.sites.by_client[old change.client].pages.get(old change.address) == old change.page
  claim @checker.has_same_findings(old @checker) or @checker.revision > old @checker.revision

  @edited_clients.add(change.client)
  @checker.update_page(change.client, change.address, change.page, now)
  version_1.remove_copy(edit @checker, change.client, change.address, change.written, now)
}

fn Worker.carry_out(edit self, command: Command, now: Moment) {
  claim match command {
    :recheck(_) => identical(@checker.sites, old @checker.sites)
    :dismiss(client, link) => @checker.sites.differs_only_in(client, link, old @checker.sites)
      and (not (old @checker.sites).is_dismissed(client, link)
        or @checker.sites.is_dismissed(client, link))
    :restore(client, link) => @checker.sites.differs_only_in(client, link, old @checker.sites)
      and not @checker.sites.is_dismissed(client, link)
  }

  claim if command is :dismiss(client, link)
      and (old @checker.sites.by_client).get(client) is some(site)
      and any _, page in site.pages { page.links.has(link) } {
    @checker.sites.is_dismissed(client, link) and @edited_clients.has(client)
  }

  site = @checker.sites.by_client.get(command.client())
    else fail BadLine { reason: "{command.client()} has never sent a page" }
  match command {
    :recheck(recheck) => @checker.recheck(recheck, now)
    :dismiss(client, link) => {
      if not site.has_link(link) {
        fail BadLine { reason: "{link.text()} is on none of that client's pages" }
      }

      @edited_clients.add(client)
      @checker.dismiss(client, link)
    }
    :restore(client, link) => {
      @edited_clients.add(client)
      @checker.restore(client, link, now)
    }
  }
}

fn bring_forward(edit timer: Moment?, to: Moment) { timer = min(timer else to, to) }

fn Worker.save(edit self, folder: Folder) {
  // A client is given only a report that's made from its own pages and the findings, as they are.
  claim before Folder.save_report(_, client, text) {
    last reports.report(name, site, found) returned written
      and written == text
      and name == client
      and identical((old @checker.sites.by_client).get(client), site)
      and last Checker.findings returned latest
      and identical(latest, found)
  }

  // Checks that are out of date are saved, and before any page, restore or report.
  claim if succeeds and old @saved_revision != old @checker.revision {
    Folder.save_checkpoint returned _
  }

  claim before Folder.save_site(_, _, _) {
    old @saved_revision == old @checker.revision or Folder.save_checkpoint returned _
  }

  claim before Folder.save_report(_, _, _) {
    old @saved_revision == old @checker.revision or Folder.save_checkpoint returned _
  }

  // A report is never saved ahead of its client's pages and dismissals.
  claim before Folder.save_report(_, client, _) {
    not (old @edited_clients).has(client) or Folder.save_site(_, client) returned _
  }

  // No client is left out.
  claim if succeeds {
    every client, _ in @checker.sites.by_client { Folder.save_report(_, client) returned _ }
  }

  findings = @checker.findings()

  // A signal mustn't leave the reports half done.
  tasks.uncanceled(forever, () => {
    // The owed checks go before the pages, so that a crash can't keep a change and lose its checks.
    // So does a link's fresh start, so that a crash can't keep a restore and lose its check.
    // The findings and the pages go before the reports, so that a restart can't take one back.
    if @saved_revision != @checker.revision { @save_checkpoint(folder) }
    @save_sites(folder)
    for client, site in @checker.sites.by_client {
      folder.save_report(client, reports.report(client, site, findings))
    }
  })

  @edited_clients.clear()
  @save_at = none
}

fn Worker.save_sites(self, folder: Folder) {
  claim if succeeds {
    every client in @edited_clients { Folder.save_site(_, client) returned _ }
  }

  for client in @edited_clients { folder.save_site(client, @checker.sites.by_client[client]) }
}

fn Worker.save_checkpoint(edit self, folder: Folder) {
  progress = @checker.progress(@now())
  checkpoint = Checkpoint { progress, worker_time: @now(), system_time: Clock.now() }
  tasks.uncanceled(forever, () => folder.save_checkpoint(checkpoint))
  @saved_revision = @checker.revision
  @checkpoint_at = none
}
