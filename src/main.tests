// These tests, and those in end_to_end/, run the real main on a simulated machine, whose fetch
// command asks a fake web.
import codec
import exec
import unix
import server/scenarios {
  CommandResult, HostProcess, move_clock, read_file, read_file_bytes, run_command, set_disk_fault,
  start_command, wait, wait_for, write_file,
}
import ./end_to_end/fake_web {
  FakeWeb, Web, braced, denied, escaped, fake_fetch, forbidden, html, is_just_over, not_found,
  pause_between, probe, profile, redirect, server_error, too_many_requests, unreachable, up_or_down,
}
import ./end_to_end/lines { Line, answer, deletion, dismiss, page, page_with, recheck, restore }
import ./end_to_end/report_files {
  all_clear, listed_links, listed_mentions, only_broken, only_listed, report_of,
}

with Web = FakeWeb.new()

pub const usual = "--fetch fetch --folder work"

pub fn with_tool(scene: fn()) {
  scenarios.run(main, autostart: false, other_programs: fake_fetch, scene)
}

pub fn stop(process: HostProcess, signal: unix.SignalKind) {
  process.signal(signal)
  expect process.wait_for_exit(1s) is not none
}

test "a steady stream of checks doesn't put off saving them" with scenarios {
  arguments = "{usual} --failures 1"
  input = page("ann", "", List.filled_by(30, n => "/{n}"))
  with_tool(() => {
    process = start_command(arguments)
    process.type_text(input)
    wait(70s)
    stop(process, :kill)

    expect run_command(arguments) == CommandResult {}
    expect report_of("ann").contains("Broken (30)")
    expect Web.visits_to("http://ann.example/0").size == 1
  })
}

test "hosts are asked side by side, up to --jobs" with scenarios {
  (option, jobs) = each(("--jobs 3", 3), ("", 8), ("--jobs 9", 9))
  input = page("ann", "", List.filled_by(20, n => "//h{n % 10}.example/{n}"))
  with_tool(() => {
    expect run_command("{usual} {option} --failures 1", input: input) == CommandResult {}
    expect Web.most_at_once() == jobs and report_of("ann").contains("Broken (20)")
  })
}

test "a bad line is logged and skipped" with scenarios {
  with_tool(() => {
    result = run_command(usual, input: "\nnonsense\n" + page("ann", "", []))
    expect result.exit_code == 1 and result.stderr.starts_with("skipped line 2: ")
    expect report_of("ann") == all_clear("ann")
  })
}

test "a missing fetch command stops the worker" with scenarios {
  with_tool(() => {
    Exec.only_scripts = true
    expect run_command(usual, input: page("ann", "", ["/"])) == CommandResult {
      exit_code: 3,
      stderr: "linkcheck: can't run fetch: no such file or folder\n",
    }

    expect report_of("ann") == all_clear("ann")
  })
}

test "a signal stops the worker, with its reports up to date" with scenarios {
  (signal, exit_code) =
    each((unix.SignalKind.term, 143), (unix.SignalKind.int, 130), (unix.SignalKind.hup, 129))
  with_tool(() => {
    process = start_command("{usual} --failures 1")
    process.type_text(page("ann", "", ["/gone", "/slow"]))
    wait(5.5s)  // The second request is under way.
    process.type_text(page("bob", "", ["//ann.example/gone"]))
    wait(50ms)
    process.signal(signal)
    expect process.wait_for_exit(5s) == exit_code
    expect Web.visits_to("http://ann.example/slow").size == 1
    expect report_of(each("ann", "bob")).contains("Broken (1)")
  })
}

test "pages that are read as a signal comes are on the last report" with scenarios {
  with_tool(() => {
    process = start_command("{usual} --failures 1")
    process.type_text(page("ann", "", ["/gone"]))
    wait(10s)
    expect report_of("ann").contains("Broken (1)")

    // The worker is held up in a save, so these pages wait in its queue.
    set_disk_fault(:slow(1s))
    process.type_text(page("cy", "", []))
    wait(2.5s)
    process.type_text(page("bob", "", ["//ann.example/gone"]) + page("ann", "", []))
    process.signal(:term)
    expect process.wait_for_exit(30s) == 143
    expect report_of("ann") == all_clear("ann") and report_of("bob").contains("Broken (1)")
  })
}

test "a second worker can't use the same folder" with scenarios {
  with_tool(() => {
    _ = start_command(usual)
    wait(1s)
    expect run_command(usual)
      == CommandResult { exit_code: 3, stderr: "linkcheck: another worker is using work\n" }
  })
}

test "--gap is the pause between a host's requests, and before a run's first" with scenarios {
  gap = each(500ms, 45s)
  Web.ask_for_gap(gap)
  Web.serve("http://ann.example/old", redirect(301, "/new"))
  with_tool(() => {
    for name in ["old", "other"] {
      input = page("ann", "", ["/{name}"])
      expect run_command("{usual} --failures 1 --gap {gap}", input: input) == CommandResult {}
    }

    [old_visit] = Web.visits_to("http://ann.example/old") else panic("it's checked once")
    [new_visit] = Web.visits_to("http://ann.example/new") else panic("it's checked once")
    expect is_just_over(pause_between(old_visit, new_visit), gap)
  })
}

test "--failures and --retry say when a link is broken" with scenarios {
  failures = each(2, 5)
  retry = each(1m, 1h)
  with_tool(() => {
    process = start_command("{usual} --failures {failures} --retry {retry}")
    process.type_text(page("ann", "", ["/gone"]))
    wait(retry * (failures - 1))
    expect report_of("ann") == all_clear("ann")
    wait(20s)
    expect report_of("ann").contains("Broken (1)")

    visits = Web.visits_to("http://ann.example/gone")
    expect visits.size == failures
    for i in 1..visits.size {
      expect is_just_over(pause_between(visits[i - 1], visits[i]), retry)
    }
  })
}

test "--recheck is how often a link is checked again, broken or not" with scenarios {
  (option, recheck) = each(("--recheck 1h", 1h), ("", 24h), ("--recheck 72h", 72h))
  Web.serve("http://x.example/", html(""))
  with_tool(() => {
    process = start_command("{usual} --failures 1 {option}")
    process.type_text(page("ann", "", ["//x.example", "//y.example"]))
    wait(recheck + 1m)
    for address in ["http://x.example/", "http://y.example/"] {
      [first, second] = Web.visits_to(address) else panic("it's checked twice")
      expect is_just_over(pause_between(first, second), recheck)
    }
  })
}

test "--timeout is how long a request may take" with scenarios {
  (option, timeout) = each(("--timeout 5s", 5s), ("", 30s), ("--timeout 2m", 2m))
  is_late = each(false, true)
  with_tool(() => {
    delay = if is_late { timeout + 1s } else { timeout - 1s }
    Exec.register("slow", exec.Script { steps: [:sleep(delay), :stdout(html(""))] })
    arguments = "--fetch slow --folder work --failures 1 {option}"
    expect run_command(arguments, input: page("ann", "", ["/"])) == CommandResult {}
    expect report_of("ann").contains("took too long to answer") == is_late
  })
}

test "anchors are checked in a page that's within --read-limit" with scenarios {
  Web.serve("http://ann.example/faq", html(" ".repeat(1000)))
  limit = each(500, 2000)
  with_tool(() => {
    arguments = "{usual} --failures 1 --read-limit {limit}"
    expect run_command(arguments, input: page("ann", "", ["/faq#tax"])) == CommandResult {}
    expect report_of("ann").contains("no anchor #tax") == (limit == 2000)
  })
}

test "an option that's out of range is refused" with scenarios {
  option = each(
    "--jobs 0",
    "--failures 0",
    "--retry 0s",
    "--gap=-1s",
    "--recheck 0s",
    "--timeout 0s",
    "--read-limit 0",
  )
  with_tool(() => { expect run_command("{usual} {option}").exit_code == 2 })
}

test "--probe takes only an http or https address" with scenarios {
  wrong = each("ftp://up.example/ok", "up.example", "htp://up.example/", "http://", "")
  with_tool(() => {
    result = run_command("{usual} --probe={wrong}")
    expect result.exit_code == 2 and result.stdout == "" and result.stderr.contains("probe")
    expect run_command("{usual} --probe HTTPS://up.example") == CommandResult {}
  })
}

test "the next run knows the pages that an earlier one was given" with scenarios {
  with_tool(() => {
    _ = run_command(usual, input: page("ann", "a", ["/gone"]) + page("ann", "b", ["/gone"]))
    expect run_command(usual, input: page("ann", "b", [])) == CommandResult {}
    expect report_of("ann").ends_with("HTTP 404\n    on http://ann.example/a\n")
  })
}

test "a run begins by mending what a crash left behind" with scenarios {
  with_tool(() => {
    _ = run_command(usual, input: page("ann", "", ["/gone"]))
    report = report_of("ann")
    write_file("work/reports/ann.txt", all_clear("ann"))
    write_file("work/pages/.ann.partial", "nonsense")
    _ = start_command(usual)
    wait(1s)
    expect report_of("ann") == report
  })
}

test "a damaged file stops the worker, and is left alone" with scenarios {
  file = each("pages/ann", "checks")
  with_tool(() => {
    write_file("work/{file}", "nonsense")
    expect run_command(usual, input: page("ann", "", []))
      == CommandResult { exit_code: 3, stderr: "linkcheck: {file} is damaged in work\n" }
    expect read_file("work/{file}") == "nonsense"
  })
}

test "a saved address that has been damaged is noticed" with scenarios {
  with_tool(() => {
    _ = run_command(usual, input: page("ann", "", ["/gone"]))
    saved = read_file_bytes("work/pages/ann") else panic("the pages were saved")
    write_file("work/pages/ann", saved.replace("http://ann.example/g", "http:6/ann.example/g"))
    expect run_command(usual)
      == CommandResult { exit_code: 3, stderr: "linkcheck: pages/ann is damaged in work\n" }
  })
}

test "a later run checks only what's due" with scenarios {
  with_tool(() => {
    _ = run_command(usual, input: page("ann", "", ["/gone"]))
    Web.serve("http://ann.example/gone", html(""))
    _ = run_command(usual)
    expect Web.visits_to("http://ann.example/gone").size == 3
    expect report_of("ann").contains("Broken (1)")
    wait(24h)
    _ = run_command(usual)
    expect report_of("ann") == all_clear("ann")
  })
}

test "failures stay separated across a kill, and when the clock is set" with scenarios {
  with_tool(() => {
    process = start_command(usual)
    process.type_text(page("ann", "", ["/gone"]))
    wait(10s)
    move_clock(each(1h, -1h))
    wait(2m)
    stop(process, :kill)

    expect run_command(usual) == CommandResult {}
    [first, second, third] = Web.visits_to("http://ann.example/gone") else panic("three are needed")
    expect second.began - first.began > 10m and third.began - second.began > 10m
    expect report_of("ann").contains("Broken (1)")
  })
}

test "a kill doesn't put a mended link back on the report" with scenarios {
  with_tool(() => {
    _ = run_command(usual, input: page("ann", "", ["/menu"]))
    Web.serve("http://ann.example/menu", html(""))
    wait(24h)
    process = start_command(usual)
    wait(10s)
    expect report_of("ann") == all_clear("ann")
    stop(process, :kill)

    _ = start_command(usual)
    wait(1s)
    expect report_of("ann") == all_clear("ann")
  })
}

test "a kill doesn't join up the failures on either side of a success" with scenarios {
  with_tool(() => {
    process = start_command(usual)
    process.type_text(page("ann", "", ["/flaky"]))
    wait(15m)
    Web.serve("http://ann.example/flaky", html(""))
    wait(5m + 10s)
    expect Web.visits_to("http://ann.example/flaky").size == 3
    stop(process, :kill)

    Web.serve("http://ann.example/flaky", server_error)
    _ = start_command(usual)
    wait(1m)
    expect report_of("ann") == all_clear("ann")
  })
}

test "a kill doesn't join up the failures on either side of a redirect that works" with scenarios {
  (address, moved) = ("http://ann.example/old", redirect(301, "/new"))
  Web.serve(address, moved)
  Web.serve("http://ann.example/new", html(""))
  with_tool(() => {
    _ = run_command(usual, input: page("ann", "", ["/old"]))
    report = report_of("ann")
    expect report.contains("Moved permanently (1)")

    Web.serve(address, server_error)
    wait(24h)
    var process = start_command(usual)
    wait(15m)
    stop(process, :term)

    // This success changes no report, so nothing else would have it saved.
    Web.serve(address, moved)
    wait(10m)
    process = start_command(usual)
    wait(6s + 3s)  // Each of the two hops takes a gap and a second.
    expect Web.visits_to("http://ann.example/new").size == 2
    stop(process, :kill)

    Web.serve(address, server_error)
    wait(24h)
    _ = start_command(usual)
    wait(1m)
    expect Web.visits_to(address).size == 5 and report_of("ann") == report
  })
}

test "setting the clock back between runs doesn't put off a retry" with scenarios {
  with_tool(() => {
    process = start_command(usual)
    process.type_text(page("ann", "", ["/gone"]))
    wait(10s)
    stop(process, :term)
    move_clock(-5h)

    expect run_command(usual) == CommandResult {}
    [first, second, _] = Web.visits_to("http://ann.example/gone") else panic("three are needed")
    expect is_just_over(pause_between(first, second), 10m)
  })
}

test "a host that asks for a pause gets it, even across a kill" with scenarios {
  Web.serve("http://ann.example/a", too_many_requests(30m))
  with_tool(() => {
    process = start_command("{usual} --failures 1")
    process.type_text(page("ann", "", ["/a"]))
    wait(10s)
    stop(process, :kill)

    expect run_command("{usual} --failures 1") == CommandResult {}
    [first, second, _] = Web.visits_to("http://ann.example/a") else panic("it's tried three times")
    expect second.began - first.began > 30m
    expect report_of("ann") == only_listed("Check by hand", "http://ann.example/a", "HTTP 429")
  })
}

test "a short pause outlasts a restart too, whatever the gap was" with scenarios {
  (header, pause) = each(("", 1m), ("Retry-After: 10\n", 10s))
  gap = each(2s, 2m)
  signal = each(unix.SignalKind.term, :kill)
  Web.serve("http://ann.example/a", "HTTP/1.1 429 Slow Down\n{header}\n")
  with_tool(() => {
    process = start_command("{usual} --gap {gap}")
    process.type_text(page("ann", "", ["/a"]))
    wait(gap + 3.5s)
    stop(process, signal)

    expect run_command(usual, input: page("ann", "", ["/b"])) == CommandResult {}
    [refused] = Web.visits_to("http://ann.example/a") else panic("it's asked once")
    expect pause_between(refused, Web.visits_to("http://ann.example/b")[0]) >= pause
  })
}

test "whatever fails, the next run's report matches the pages that were saved" with scenarios {
  with_tool(() => {
    arguments = "{usual} --failures 1"
    _ = run_command(arguments, input: page("ann", "", ["/old"]))
    edited = simulate(() => run_command(arguments, input: page("ann", "", ["/new"])))
    has_dropped_old = not report_of("ann").contains("/old")

    wait(24h)
    expect run_command(arguments) == CommandResult {}
    report = report_of("ann")
    expect report.contains("Broken (1)")
    if edited.exit_code == 0 or has_dropped_old { expect report.contains("/new") }
  })
}

// Serves two sites, and returns their pages. /prices is missing, and /old has moved.
fn first_versions() -> Text {
  Web.serve("http://ann.example/team", html(""))
  Web.serve("http://ann.example/help", redirect(302, "/faq"))
  Web.serve("http://ann.example/faq", html("<h2 id=fees>"))
  Web.serve("http://ann.example/news", html("<p id=latest>Monday"))
  Web.serve("http://b.example/old", redirect(301, "/new"))
  Web.serve("http://b.example/new", html(""))
  page("ann", "", ["/prices", "/team", "/help#fees", "/news", "http://b.example/old"])
    + page_with("ann", "faq", "<h2 id=fees>")
    + page_with("ann", "news", "<p id=latest>Monday")
    + page("bob", "", ["http://ann.example/team"])
}

// Ann publishes /prices, deletes /team and renames an anchor. /news fails, but hasn't changed.
fn second_versions() -> Text {
  Web.serve("http://ann.example/prices", html(""))
  Web.serve("http://ann.example/team", not_found)
  Web.serve("http://ann.example/faq", html("<h2 id=parking>"))
  Web.serve("http://ann.example/news", not_found)
  page_with("ann", "prices", "<p>Prices")
    + deletion("ann", "team")
    + page_with("ann", "faq", "<h2 id=parking>")
    + page_with("ann", "news", "<p id=latest>Tuesday")
}

const report_of_second_versions = """
  Link report for ann

  Broken (2)
    http://ann.example/help#fees
      the page has no anchor #fees
      on http://ann.example/
    http://ann.example/team
      HTTP 404
      on http://ann.example/

  Moved permanently (1)
    http://b.example/old
      now at http://b.example/new
      on http://ann.example/

  """

test "a page that's published, deleted or given other anchors has its links checked again"
    with scenarios {
  with_tool(() => {
    expect run_command(usual, input: first_versions()) == CommandResult {}
    expect report_of("ann").contains("Broken (1)\n  http://ann.example/prices\n")

    expect run_command(usual, input: second_versions()) == CommandResult {}
    expect report_of("ann") == report_of_second_versions
    expect report_of("bob").contains("Broken (1)\n  http://ann.example/team\n")
  })
}

test "the next run makes the checks that a change was owed" with scenarios {
  (signal, delay) = each<(unix.SignalKind, Duration)>((:term, 100ms), (:term, 2.5s), (:kill, 2.5s))
  with_tool(() => {
    _ = run_command(usual, input: first_versions())
    process = start_command(usual)
    process.type_text(second_versions())
    wait(delay)  // The first request is sent after two seconds, and takes one.
    stop(process, signal)

    expect run_command(usual) == CommandResult {}
    expect report_of("ann") == report_of_second_versions
  })
}

test "whatever fails, a page's change isn't kept without its checks" with scenarios {
  arguments = "{usual} --failures 1"
  renamed = page_with("bob", "faq", "<h2 id=parking>")
  Web.serve("http://bob.example/faq", html("<h2 id=fees>"))
  with_tool(() => {
    input = page("ann", "", ["//bob.example/faq#fees"]) + page_with("bob", "faq", "<h2 id=fees>")
    _ = run_command(arguments, input: input)
    Web.serve("http://bob.example/faq", html("<h2 id=parking>"))
    edited = simulate(() => run_command(arguments, input: renamed))
    were_all_tries_inconclusive = edited.stderr.count("couldn't check") == 3

    // If the page was kept, then sending it again is no change. The link worked before, so it's
    // listed only if it was checked again, and lacked its anchor or met a fetch command that hung.
    expect run_command(arguments, input: renamed) == CommandResult {}
    expect report_of("ann").contains("Broken (1)") or were_all_tries_inconclusive
  })
}

// The files that an earlier build wrote for Ann, in base64.
data SavedFolder { saved_at: Moment, checks: Text, pages: Text }

// It also sets the clock, so that no time has passed since the save.
fn SavedFolder.put_in_place(self) {
  write_file("work/checks", codec.from_base64(@checks) else panic("it's base64"))
  write_file("work/pages/ann", codec.from_base64(@pages) else panic("it's base64"))
  move_clock(@saved_at - Clock.now())
}

// A build from before anchors and redirects were kept wrote this. Ann's home page links to /faq
// and /help, which both worked, and her /faq is empty.
const folder_without_anchors = SavedFolder {
  saved_at: Moment.from_ms(1_799_328_853_000),
  checks: """
    nDcOqoNLAE6F2MkeOlUQ5XpkBoIrC8OnZII5BVmIVmh0dHA6Ly9hbm4uZXhhbXBsZS9mYXFAhhMA5WFTZb6HE8i/9OAe
    SzkQ5XpkBuAAAECCOQVZiFdodHRwOi8vYW5uLmV4YW1wbGUvaGVscECGEwDlYVNlvocTyL/04B64UBDlemQG4AAAQGAe
    OlUQ5XpkBg==
    """,
  pages: """
    Ae9Q/YEvPmRTaHR0cDovL2Fubi5leGFtcGxlL4Ikc1C3YoI5BVmIVmh0dHA6Ly9hbm4uZXhhbXBsZS9mYXFAgjkFWYhX
    aHR0cDovL2Fubi5leGFtcGxlL2hlbHBAYFZodHRwOi8vYW5uLmV4YW1wbGUvZmFxgiRzULdgYA==
    """,
}

test "in an older folder, a page's next version is a change, and redirects are learned"
    with scenarios {
  (faq, help) = ("http://ann.example/faq", "http://ann.example/help")
  Web.serve(faq, html(""))
  Web.serve(help, redirect(302, "/faq"))
  with_tool(() => {
    folder_without_anchors.put_in_place()
    for _ in 0..2 {
      expect run_command(usual, input: page("ann", "faq", [])) == CommandResult {}
      expect Web.visits_to(faq).size == 1 and Web.visits_to(help).is_empty()
    }

    wait(24h)
    _ = run_command(usual)
    _ = run_command(usual, input: deletion("ann", "faq"))
    expect Web.visits_to(help).size == 2
  })
}

test "a recheck needs a client who has sent a page or a deletion, in any run" with scenarios {
  with_tool(() => {
    result = run_command(usual, input: recheck("ann", "all") + deletion("ann", ""))
    expect result
      == CommandResult { exit_code: 1, stderr: "skipped line 1: \"ann\" has never sent a page\n" }
    expect run_command(usual, input: recheck("ann", "all")).exit_code == 0
    expect run_command(usual, input: recheck("anne", "all")).exit_code == 1
    expect report_of("anne") == "no report"
  })
}

test "the next run makes the checks that a recheck was owed, and prints nothing" with scenarios {
  (signal, delay) = each<(unix.SignalKind, Duration)>((:term, 100ms), (:term, 2.5s), (:kill, 2.5s))
  with_tool(() => {
    _ = run_command(usual, input: page("ann", "", ["/a", "/b"]))
    for name in ["a", "b"] { Web.serve("http://ann.example/{name}", html("")) }
    process = start_command(usual)
    process.type_text(recheck("ann", "listed"))
    wait(delay)
    stop(process, signal)
    expect process.stdout() == ""

    expect run_command(usual) == CommandResult {}
    expect report_of("ann") == all_clear("ann")
  })
}

fn expect_answer(client: Str, which: Str, working: Int, failing: Int) {
  expect run_command(usual, input: recheck(client, which))
    == CommandResult { stdout: answer(client, which, working, failing, 0) }
}

test "a recheck is answered with its counts, and brings every client's report up to date"
    with scenarios {
  with_tool(() => {
    expect run_command(usual, input: first_versions() + recheck("ann", "all")) == CommandResult {
      stdout: `{"client":"ann","recheck":"all","working":4,"failing":1,"unknown":0}` + "\n",
    }

    expect run_command(usual, input: second_versions()) == CommandResult {}
    expect_answer("ann", "listed", working: 1, failing: 2)
    expect report_of("ann") == report_of_second_versions

    Web.serve("http://ann.example/team", html(""))
    expect_answer("bob", "listed", working: 1, failing: 0)
    expect not report_of("ann").contains("/team") and report_of("bob") == all_clear("bob")
    expect_answer("ann", "HTTP://Ann.example/faq#parking", working: 0, failing: 1)
  })
}

test "a 429 and being offline are unknown, and what isn't a link isn't counted" with scenarios {
  Web.serve("http://b.example/guarded", forbidden)
  Web.serve("http://b.example/busy", too_many_requests(0s))
  for address in ["http://b.example/a", probe] { Web.serve(address, unreachable) }
  input = page("ann", "", [
    "http://b.example/guarded",
    "http://b.example/busy",
    "http://b.example/a",
    "htp://b.example/",
    "mailto:ann@b.example",
  ])
  with_tool(() => {
    result = run_command("{usual} --probe {probe}", input: input + recheck("ann", "all"))
    expect result.exit_code == 0 and result.stderr.contains("offline")
    expect result.stdout == answer("ann", "all", 0, 1, 2)
  })
}

test "rechecks that come together share a check, and each is answered" with scenarios {
  address = "http://b.example/v"
  Web.serve(address, html("<p id=here>"))
  input = page("ann", "", ["//b.example/v#here", "//b.example/v#gone"])
    + page("ann", "two", ["//b.example/v#gone"])
    + page("bob", "", [address])
    + recheck("ann", address).repeat(3)
  with_tool(() => {
    expect run_command(usual, input: input)
      == CommandResult { stdout: answer("ann", address, 1, 1, 0).repeat(3) }
    expect Web.visits_to(address).size == 3  // The last two are the retries of #gone.
  })
}

test "a bad recheck gets no answer, and one with no links counts nothing" with scenarios {
  Web.serve("http://b.example/a", html(""))
  input = page("ann", "", ["//b.example/a"])
    + recheck("anne", "all")
    + recheck("ann", "everything")
    + `{"client":"ann","recheck":"all","page":"http://ann.example/","deleted":true}`
    + "\n"
    + recheck("ann", "http://b.example/other")
  with_tool(() => {
    result = run_command(usual, input: input)
    expect result.exit_code == 1 and result.stderr.count("skipped") == 3
    expect result.stdout == answer("ann", "http://b.example/other", 0, 0, 0)
  })
}

test "an answer is printed at once, but not before the report is on disk" with scenarios {
  is_disk_slow = each(false, true)
  with_tool(() => {
    _ = run_command(usual, input: page("ann", "", ["/menu"]))
    Web.serve("http://ann.example/menu", html(""))
    process = start_command(usual)
    wait(10s)
    if is_disk_slow { set_disk_fault(:slow(1s)) }
    process.type_text(recheck("ann", "listed"))
    wait_for(if is_disk_slow { 30s } else { 1.2s }, () => process.stdout() != "")
    expect process.stdout() == answer("ann", "listed", 1, 0, 0)
    expect report_of("ann") == all_clear("ann")
  })
}

test "whatever fails, an answer is printed only if the report shows its results" with scenarios {
  with_tool(() => {
    _ = run_command(usual, input: page("ann", "", ["/menu"]))
    Web.serve("http://ann.example/menu", html(""))
    result = simulate(() => run_command(usual, input: recheck("ann", "listed")))
    if result.exit_code == 0 { expect result.stdout.count("\n") == 1 }
    if result.stdout == answer("ann", "listed", 1, 0, 0) {
      expect report_of("ann") == all_clear("ann")
    }
  })
}

test "an answer that can't be printed is logged, and the work goes on" with scenarios {
  with_tool(() => {
    process = start_command(usual, has_piped_output: true)
    process.close_output()
    process.type_text(page("ann", "", ["/gone"]) + recheck("ann", "all"))
    process.close_input()
    expect process.wait_for_exit(1h) == 1 and process.stderr().contains("couldn't print")
    expect report_of("ann").contains("Broken (1)")
  })
}

test "a dismissal names just one link, and lasts until it's restored" with scenarios {
  (readme, moved, short) =
    ("http://code.example/readme", "http://b.example/old", "http://b.example/short")
  Web.serve(profile, denied)
  Web.serve(readme, html("<h2 id=user-content-install>Install</h2>"))
  Web.serve(moved, redirect(301, "/new"))
  Web.serve("http://b.example/new", html("hello"))
  Web.serve(short, redirect(302, profile))
  home = page("ann", "", [
    profile,
    "http://code.example/readme#install",
    "http://code.example/readme#usage",
    moved,
    "http://b.example/new",
    short,
  ])
  others = Set.of<Text>(["{readme}#usage", moved, short])
  with_tool(() => {
    expect run_command(usual, input: home) == CommandResult {}

    var input = dismiss("ann", "HTTP://Social.Example:80/x/../ann")
      + dismiss("ann", "{readme}#install")
      + dismiss("ann", profile)
      + recheck("ann", "listed")
    expect run_command(usual, input: input)
      == CommandResult { stdout: answer("ann", "listed", 1, 2, 0) }
    expect listed_links("ann") == others

    input = deletion("ann", "") + home + recheck("ann", "all")
    expect run_command(usual, input: input)
      == CommandResult { stdout: answer("ann", "all", 2, 2, 0) }
    expect listed_links("ann") == others

    input = restore("ann", profile)
      + restore("ann", "http://b.example/new")
      + restore("ann", readme)
      + recheck("ann", "all")
    expect run_command(usual, input: input)
      == CommandResult { stdout: answer("ann", "all", 2, 3, 0) }
    expect listed_links("ann") == others.union(Set.of([profile]))

    dismissing = `{"client":"ann","dismiss":"http://social.example/ann",`
    input = dismiss("ann", "/old")
      + dismiss("ann", "http://b.example/olde")
      + dismiss("zed", moved)
      + restore("zed", profile)
      + [
        `"recheck":"all"}`,
        `"restore":"http://code.example/readme#install"}`,
        `"page":"http://ann.example/","deleted":true}`,
      ]
        .map(rest => "{dismissing}{rest}\n")
        .join("")
      + recheck("ann", "listed")
    result = run_command(usual, input: input)
    expect result.exit_code == 1 and result.stdout == answer("ann", "listed", 1, 3, 0)
    for number in 1..=7 { expect result.stderr.contains("skipped line {number}: ") }
    expect listed_links("ann") == others.union(Set.of([profile]))
  })
}

test "a dismissed link needs no fetch command, even if it's due, changed and rechecked"
    with scenarios {
  Web.serve(profile, denied)
  with_tool(() => {
    expect run_command(usual, input: page("ann", "", [profile])) == CommandResult {}
    expect run_command(usual, input: dismiss("ann", profile)) == CommandResult {}
    expect report_of("ann") == all_clear("ann")

    Exec.only_scripts = true
    input = Line { client: "ann", page: profile, html: "" }.text() + recheck("ann", "all")
    expect run_command("{usual} --recheck 1ms", input: input)
      == CommandResult { stdout: answer("ann", "all", 0, 0, 0) }
    expect report_of("ann") == all_clear("ann")
  })
}

test "whatever fails, a link that a dismissal has taken off the report stays off" with scenarios {
  Web.serve(profile, denied)
  arguments = "{usual} --failures 1"
  with_tool(() => {
    _ = run_command(arguments, input: page("ann", "", [profile]))
    dismissed = simulate(() => run_command(arguments, input: dismiss("ann", profile)))
    was_off = report_of("ann") == all_clear("ann")

    expect run_command(arguments) == CommandResult {}
    if dismissed.exit_code == 0 or was_off { expect report_of("ann") == all_clear("ann") }
  })
}

test "a dismissal and a restore reach just that client's report, as promptly as an edit"
    with scenarios {
  Web.serve(profile, denied)
  with_tool(() => {
    process = start_command(usual)
    process.type_text(page("ann", "a", [profile]) + page("ann", "b", [profile]))
    process.type_text(page("bob", "", [profile]))
    wait(1h)
    (anns, bobs) = (report_of("ann"), report_of("bob"))
    expect anns.contains("Check by hand (1)") and bobs.contains("Check by hand (1)")

    process.type_text(dismiss("ann", profile).repeat(2))
    wait(2.1s)
    expect report_of("ann") == all_clear("ann") and report_of("bob") == bobs
    process.type_text(restore("ann", profile))
    wait(2.1s)
    expect report_of("ann") == anns
    process.close_input()
    expect process.wait_for_exit(1s) == 0 and process.stdout() == ""
  })
}

test "a dismissal outlasts a stop, and the link's leaving the pages" with scenarios {
  (signal, delay) = each<(unix.SignalKind, Duration)>((:term, 100ms), (:kill, 2.1s))
  Web.serve(profile, denied)
  with_tool(() => {
    _ = run_command(usual, input: page("ann", "", [profile]) + page("bob", "", [profile]))
    process = start_command(usual)
    process.type_text(dismiss("ann", profile))
    wait(delay)
    stop(process, signal)

    for line in [deletion("ann", ""), page("ann", "new", [profile])] {
      expect run_command(usual, input: line) == CommandResult {}
      expect report_of("ann") == all_clear("ann")
    }
  })
}

test "only a link on the client's own pages can be dismissed, but any can be restored"
    with scenarios {
  Web.serve(profile, denied)
  input = page("ann", "", [profile])
    + page("bob", "", [])
    + dismiss("bob", profile)
    + dismiss("ann", "{profile}#bio")
    + dismiss("zed", profile)
    + restore("zed", profile)
    + dismiss("ann", profile)
    + deletion("ann", "")
    + dismiss("ann", profile)
    + restore("ann", profile).repeat(2)
    + page("ann", "", [profile])
    + page("bob", "", [profile])
  with_tool(() => {
    expect run_command(usual, input: input) == CommandResult {
      exit_code: 1,
      stderr: """
        skipped line 3: "http://social.example/ann" is on none of that client's pages
        skipped line 4: "http://social.example/ann#bio" is on none of that client's pages
        skipped line 5: "zed" has never sent a page
        skipped line 6: "zed" has never sent a page
        skipped line 9: "http://social.example/ann" is on none of that client's pages

        """,
    }

    expect report_of(each("ann", "bob")).contains(profile) and report_of("zed") == "no report"
  })
}

test "a kill doesn't join up the failures on either side of a fresh start and a success"
    with scenarios {
  address = "http://ann.example/flaky"
  linking = page("ann", "", [address])
  (leave, come_back) =
    each((dismiss("ann", address), restore("ann", address)), (page("ann", "", []), linking))
  with_tool(() => {
    process = start_command(usual)
    process.type_text(linking)
    wait(15m)
    process.type_text(leave)
    wait(10m)  // The link is forgotten when its retry falls due.
    Web.serve(address, html(""))
    process.type_text(come_back)
    wait(10s)
    expect Web.visits_to(address).size == 3
    stop(process, :kill)

    Web.serve(address, server_error)
    _ = start_command(usual)
    wait(1m)
    expect report_of("ann") == all_clear("ann")
  })
}

// The last build from before dismissals wrote this. Ann's home page links to b.example's /a and
// /b, which have each failed once with HTTP 999.
const folder_without_dismissals = SavedFolder {
  saved_at: Moment.from_ms(1_799_331_322_000),
  checks: """
    LNCYE4NLAE6F2Mkeds8+eHtkBoMrC8Ons/xkgjkFWYhSaHR0cDovL2IuZXhhbXBsZS9hQIcTAOVhU2W+hyWfE8i/9MGk
    zRnnAx4lqT54e2QG4ABgAOsBJak+eHtkBgCCOQVZiFJodHRwOi8vYi5leGFtcGxlL2JAhxMA5WFTZb6HJZ8TyL/0waTN
    GecDHqS4Pnh7ZAbgAGAA6wGkuD54e2QGAGBgHnXPPnh7ZAY=
    """,
  pages: """
    VcHRz4EvPmJTaHR0cDovL2Fubi5leGFtcGxlL4MTFCRzULdgYoI5BVmIUmh0dHA6Ly9iLmV4YW1wbGUvYUCCOQVZiFJo
    dHRwOi8vYi5leGFtcGxlL2JAYA==
    """,
}

test "a folder from before dismissals opens with its findings, and takes one" with scenarios {
  with_tool(() => {
    folder_without_dismissals.put_in_place()
    input = dismiss("ann", "http://b.example/a")
    expect run_command("{usual} --failures 1", input: input) == CommandResult {}
    expect report_of("ann") == only_listed("Check by hand", "http://b.example/b", "HTTP 999")
  })
}

// The last build that sent raw braces wrote this. Ann's /{a} links to /docs/{1A2B}.pdf, which she
// has dismissed, to /a|b and to /old, which redirects to /{x}. Those got HTTP 400. Both that page
// and her /5% link to /gone, which got 404.
const folder_with_raw_braces = SavedFolder {
  saved_at: Moment.from_ms(1_799_338_303_000),
  checks: """
    0eR1KYNLAE6F2MkeRCVVGH1kBoMrC8Ons/xogjkFWYhYImh0dHA6Ly9hbm4uZXhhbXBsZS9kb2NzL3sxQTJCfS5wZGZA
    hxMA5WFTZb6HJZ8TyL/0waTNGZABHrjPVBh9ZAbgAGAA6wG4z1QYfWQGAII5BVmIVmh0dHA6Ly9hbm4uZXhhbXBsZS9h
    fGJAhxMA5WFTZb6HJZ8TyL/0waTNGZABHj/YVBh9ZAbgAGAA6wE/2FQYfWQGAII5BVmIVmh0dHA6Ly9hbm4uZXhhbXBs
    ZS9vbGRAhxMA5WFTZb6HJZ8TyL/0waTNGZABHk3xVBh9ZAbgAGFWaHR0cDovL2Fubi5leGFtcGxlL3t4fQDrAU3xVBh9
    ZAYAgjkFWYhXaHR0cDovL2Fubi5leGFtcGxlL2dvbmVAhxMA5WFTZb6HJZ8TyL/0waTNGZQBHtfoVBh9ZAbgAGAA6wHX
    6FQYfWQGAGBgHkMlVRh9ZAY=
    """,
  pages: """
    s+LT2IIvPvxlZFZodHRwOi8vYW5uLmV4YW1wbGUve2F9gxMUJHNQt2BkgjkFWYhYImh0dHA6Ly9hbm4uZXhhbXBsZS9k
    b2NzL3sxQTJCfS5wZGZAgjkFWYhWaHR0cDovL2Fubi5leGFtcGxlL2F8YkCCOQVZiFZodHRwOi8vYW5uLmV4YW1wbGUv
    b2xkQII5BVmIV2h0dHA6Ly9hbm4uZXhhbXBsZS9nb25lQGBXaHR0cDovL2Fubi5leGFtcGxlLzUlMjWDExQkc1C3YGGC
    OQVZiFdodHRwOi8vYW5uLmV4YW1wbGUvZ29uZUBgYYI5BVmIWCJodHRwOi8vYW5uLmV4YW1wbGUvZG9jcy97MUEyQn0u
    cGRmQA==
    """,
}

test "a folder with raw braces keeps its dismissals and pages, and loses its false alarms"
    with scenarios {
  arguments = "{usual} --failures 1"
  for name in ["a%7Cb", "%7Bx%7D"] { Web.serve("http://ann.example/{name}", html("")) }
  Web.serve("http://ann.example/old", redirect(302, `/{x}`))
  with_tool(() => {
    folder_with_raw_braces.put_in_place()
    expect run_command(arguments) == CommandResult {}
    expect listed_links("ann") == Set.of(["http://ann.example/gone"])
    expect Web.visits_to("http://ann.example/a%7Cb").size == 1
    expect Web.visits_to("http://ann.example/gone").is_empty()

    expect run_command(arguments, input: page("ann", `{a}`, [braced])) == CommandResult {}
    expect listed_mentions("ann")
      == Set.of([("http://ann.example/gone", "http://ann.example/5%25")])
    expect Web.visits_to(braced).is_empty() and Web.visits_to(escaped).is_empty()

    expect run_command(arguments, input: restore("ann", braced)) == CommandResult {}
    expect listed_mentions("ann").has((copy escaped, "http://ann.example/%7Ba%7D"))
  })
}

test "a page that was saved with needless escapes is replaced when it's next sent" with scenarios {
  (exact, needless) = ("http://ann.example/5%", "http://ann.example/5%25")
  (line, expected) = each<(Text, Set<(Text, Text)>)>(
    (deletion("ann", "5%"), Set()),
    (page("ann", "5%", ["/gone"]), Set.of([("http://ann.example/gone", copy exact)])),
  )
  arguments = "{usual} --failures 1"
  with_tool(() => {
    folder_with_raw_braces.put_in_place()
    expect run_command(arguments, input: deletion("ann", `{a}`)) == CommandResult {}
    expect run_command(arguments, input: line) == CommandResult {}
    expect listed_mentions("ann") == expected

    // From then on, those are two pages.
    expect run_command(arguments, input: page("ann", "5%25", ["/gone"]) + line) == CommandResult {}
    expect listed_mentions("ann")
      == expected.union(Set.of([("http://ann.example/gone", copy needless)]))
  })
}

test "a check that began before a dismissed link's page was deleted doesn't vouch for it"
    with scenarios {
  team = "http://ann.example/team"
  (client, line) = each(("bob", page("bob", "", [team])), ("ann", restore("ann", team)))
  is_killed = each(false, true)
  Web.serve(team, html(""))
  with_tool(() => {
    process = start_command(usual)
    process.type_text(page("ann", "", [team]))
    wait(2.5s)  // The request is sent after two seconds, and takes one.
    process.type_text(dismiss("ann", team) + deletion("ann", "team") + line)
    wait(1s)
    Web.serve(team, not_found)
    if is_killed {
      wait(1.2s)  // The lines are on disk, and the host's gap isn't over.
      stop(process, :kill)
      _ = start_command(usual)
    }

    wait(21m)
    expect listed_links(client).keys() == [team] and Web.visits_to(team).size == 1 + 3
  })
}

test "a kill doesn't lose a restored link's check" with scenarios {
  arguments = "{usual} --retry 40s"
  (linking, restoring) = (page("ann", "", [profile]), restore("ann", profile))
  lines = each(restoring, page("ann", "", []) + restoring + linking)
  delay = each(2.1s, 6s)
  Web.serve(profile, html(""))
  with_tool(() => {
    process = start_command(arguments)
    process.type_text(linking)
    wait(2m)  // The check that worked is on disk.
    process.type_text(dismiss("ann", profile))
    wait(3s)
    Web.serve(profile, not_found)
    wait(3s)
    process.type_text(lines)
    wait(delay)
    stop(process, :kill)

    expect run_command(arguments) == CommandResult {}
    expect report_of("ann") == only_broken(profile, "HTTP 404")
  })
}

test "the worker doesn't sit out a pause for a link that nobody wants" with scenarios {
  (arguments, other) = ("{usual} --retry 100ms", "http://social.example/bob")
  line = each(dismiss("ann", profile), page("ann", "", []), deletion("ann", ""))
  Web.serve(profile, too_many_requests(1h))
  with_tool(() => {
    var process = start_command(arguments)
    process.type_text(page("ann", "", [profile]))
    wait(10s)
    stop(process, :term)

    process = start_command(arguments)
    process.type_text(line)
    process.close_input()
    expect process.wait_for_exit(1s) == 0

    // The pause still binds the next run.
    expect run_command(arguments, input: page("bob", "", [other])) == CommandResult {}
    [refused] = Web.visits_to(profile) else panic("it's asked once")
    expect pause_between(refused, Web.visits_to(other)[0]) >= 1h
  })
}

test "a link that comes and goes during its host's pause holds up no exit" with scenarios {
  arguments = "{usual} --failures 1"
  Web.serve("http://b.example/a", "HTTP/1.1 503 Service Unavailable\nRetry-After: 3600\n\n")
  with_tool(() => {
    expect run_command(arguments, input: page("ann", "", ["//b.example/a"])) == CommandResult {}

    Exec.only_scripts = true
    for input in [
      page("ann", "two", ["//b.example/b"]) + dismiss("ann", "http://b.example/b"),
      page("ann", "three", ["//b.example/c"]) + page("ann", "three", []),
    ] {
      began = Clock.monotonic()
      expect run_command(arguments, input: input) == CommandResult {}
      expect Clock.monotonic() - began < 1s
    }
  })
}

data Run { is_up: Bool, seconds: u8 }

type Runs = List<Run> where it.size <= 5

test "a restart leaves a report as it was, or brings it up to date" (runs: Runs) with scenarios {
  arguments = "{usual} --failures 2 --retry 5s --recheck 20s"
  with_tool(() => {
    var process = start_command(arguments)
    process.type_text(page("ann", "", ["/flaky"]))
    wait(2.5s)
    for run in runs {
      Web.serve("http://ann.example/flaky", up_or_down(run.is_up))
      wait(1s * Int(run.seconds))
      stop(process, :kill)
      told = report_of("ann")

      process = start_command(arguments)
      wait(1s)  // This is within the first gap, so nothing new has been learned.
      expect report_of("ann") == told or (report_of("ann") == all_clear("ann")) == run.is_up
    }
  })
}

data Check { is_up: Bool, is_then_killed: Bool }

type Checks = List<Check> where it.size <= 8

test "kills never get a link called broken before it has failed enough in a row" (checks: Checks)
    with scenarios {
  address = "http://ann.example/flaky"
  arguments = "{usual} --failures 2 --retry 80s --recheck 80s"
  with_tool(() => {
    var process = start_command(arguments), failures_in_a_row = 0
    process.type_text(page("ann", "", ["/flaky"]))
    for done, check in checks {
      Web.serve(address, up_or_down(check.is_up))
      while Web.visits_to(address).size == done { wait(2s) }
      wait(3.5s)  // The request takes a second, and a crash may lose the two after that.
      failures_in_a_row = if check.is_up { 0 } else { failures_in_a_row + 1 }
      expect failures_in_a_row >= 2 or report_of("ann") == all_clear("ann")

      if check.is_then_killed {
        stop(process, :kill)
        process = start_command(arguments)
      }
    }
  })
}
