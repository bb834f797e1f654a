// These tests, and those in end_to_end/, run the real main on a simulated machine, whose fetch
// command asks a fake web.
import exec
import unix
import server/scenarios {
  CommandResult, HostProcess, run_command, set_disk_fault, start_command, wait, wait_for,
}
import ./end_to_end/fake_web {
  FakeWeb, Web, denied, fake_fetch, forbidden, html, is_just_over, not_found, pause_between, probe,
  profile, redirect, server_error, too_many_requests, unreachable,
}
import ./end_to_end/lines { Line, answer, deletion, dismiss, page, page_with, recheck, restore }
import ./end_to_end/report_files { all_clear, listed_links, only_broken, report_of }

with Web = FakeWeb.new()

pub const usual = "--fetch fetch --folder work"

pub fn with_tool(scene: fn()) {
  scenarios.run(main, autostart: false, other_programs: fake_fetch, scene)
}

pub fn stop(process: HostProcess, signal: unix.SignalKind) {
  process.signal(signal)
  expect process.wait_for_exit(1s) is not none
}

test "hosts are asked side by side, up to --jobs" with scenarios {
  (option, jobs) = each(("--jobs 3", 3), ("", 8), ("--jobs 9", 9))
  input = page("ann", "", List.filled_by(20, n => "//h{n % 10}.example/{n}"))
  with_tool(() => {
    expect run_command("{usual} {option} --failures 1", input: input) == CommandResult {}
    expect Web.most_at_once() == jobs and report_of("ann").contains("Broken (20)")
  })
}

test "a bad line is logged and skipped" with scenarios {
  with_tool(() => {
    result = run_command(usual, input: "\nnonsense\n" + page("ann", "", []))
    expect result.exit_code == 1 and result.stderr.starts_with("skipped line 2: ")
    expect report_of("ann") == all_clear("ann")
  })
}

test "a missing fetch command stops the worker" with scenarios {
  with_tool(() => {
    Exec.only_scripts = true
    expect run_command(usual, input: page("ann", "", ["/"])) == CommandResult {
      exit_code: 3,
      stderr: "linkcheck: can't run fetch: no such file or folder\n",
    }

    expect report_of("ann") == all_clear("ann")
  })
}

test "a signal stops the worker, with its reports up to date" with scenarios {
  (signal, exit_code) =
    each((unix.SignalKind.term, 143), (unix.SignalKind.int, 130), (unix.SignalKind.hup, 129))
  with_tool(() => {
    process = start_command("{usual} --failures 1")
    process.type_text(page("ann", "", ["/gone", "/slow"]))
    wait(5.5s)  // The second request is under way.
    process.type_text(page("bob", "", ["//ann.example/gone"]))
    wait(50ms)
    process.signal(signal)
    expect process.wait_for_exit(5s) == exit_code
    expect Web.visits_to("http://ann.example/slow").size == 1
    expect report_of(each("ann", "bob")).contains("Broken (1)")
  })
}

test "pages that are read as a signal comes are on the last report" with scenarios {
  with_tool(() => {
    process = start_command("{usual} --failures 1")
    process.type_text(page("ann", "", ["/gone"]))
    wait(10s)
    expect report_of("ann").contains("Broken (1)")

    // The worker is held up in a save, so these pages wait in its queue.
    set_disk_fault(:slow(1s))
    process.type_text(page("cy", "", []))
    wait(2.5s)
    process.type_text(page("bob", "", ["//ann.example/gone"]) + page("ann", "", []))
    process.signal(:term)
    expect process.wait_for_exit(30s) == 143
    expect report_of("ann") == all_clear("ann") and report_of("bob").contains("Broken (1)")
  })
}

test "a second worker can't use the same folder" with scenarios {
  with_tool(() => {
    _ = start_command(usual)
    wait(1s)
    expect run_command(usual)
      == CommandResult { exit_code: 3, stderr: "linkcheck: another worker is using work\n" }
  })
}

test "--gap is the pause between a host's requests, and before a run's first" with scenarios {
  gap = each(500ms, 45s)
  Web.ask_for_gap(gap)
  Web.serve("http://ann.example/old", redirect(301, "/new"))
  with_tool(() => {
    for name in ["old", "other"] {
      input = page("ann", "", ["/{name}"])
      expect run_command("{usual} --failures 1 --gap {gap}", input: input) == CommandResult {}
    }

    [old_visit] = Web.visits_to("http://ann.example/old") else panic("it's checked once")
    [new_visit] = Web.visits_to("http://ann.example/new") else panic("it's checked once")
    expect is_just_over(pause_between(old_visit, new_visit), gap)
  })
}

test "--failures and --retry say when a link is broken" with scenarios {
  failures = each(2, 5)
  retry = each(1m, 1h)
  with_tool(() => {
    process = start_command("{usual} --failures {failures} --retry {retry}")
    process.type_text(page("ann", "", ["/gone"]))
    wait(retry * (failures - 1))
    expect report_of("ann") == all_clear("ann")
    wait(20s)
    expect report_of("ann").contains("Broken (1)")

    visits = Web.visits_to("http://ann.example/gone")
    expect visits.size == failures
    for i in 1..visits.size {
      expect is_just_over(pause_between(visits[i - 1], visits[i]), retry)
    }
  })
}

test "--recheck is how often a link is checked again, broken or not" with scenarios {
  (option, recheck) = each(("--recheck 1h", 1h), ("", 24h), ("--recheck 72h", 72h))
  Web.serve("http://x.example/", html(""))
  with_tool(() => {
    process = start_command("{usual} --failures 1 {option}")
    process.type_text(page("ann", "", ["//x.example", "//y.example"]))
    wait(recheck + 1m)
    for address in ["http://x.example/", "http://y.example/"] {
      [first, second] = Web.visits_to(address) else panic("it's checked twice")
      expect is_just_over(pause_between(first, second), recheck)
    }
  })
}

test "--timeout is how long a request may take" with scenarios {
  (option, timeout) = each(("--timeout 5s", 5s), ("", 30s), ("--timeout 2m", 2m))
  is_late = each(false, true)
  with_tool(() => {
    delay = if is_late { timeout + 1s } else { timeout - 1s }
    Exec.register("slow", exec.Script { steps: [:sleep(delay), :stdout(html(""))] })
    arguments = "--fetch slow --folder work --failures 1 {option}"
    expect run_command(arguments, input: page("ann", "", ["/"])) == CommandResult {}
    expect report_of("ann").contains("took too long to answer") == is_late
  })
}

test "anchors are checked in a page that's within --read-limit" with scenarios {
  Web.serve("http://ann.example/faq", html(" ".repeat(1000)))
  limit = each(500, 2000)
  with_tool(() => {
    arguments = "{usual} --failures 1 --read-limit {limit}"
    expect run_command(arguments, input: page("ann", "", ["/faq#tax"])) == CommandResult {}
    expect report_of("ann").contains("no anchor #tax") == (limit == 2000)
  })
}

test "an option that's out of range is refused" with scenarios {
  option = each(
    "--jobs 0",
    "--failures 0",
    "--retry 0s",
    "--gap=-1s",
    "--recheck 0s",
    "--timeout 0s",
    "--read-limit 0",
  )
  with_tool(() => { expect run_command("{usual} {option}").exit_code == 2 })
}

test "--probe takes only an http or https address" with scenarios {
  wrong = each("ftp://up.example/ok", "up.example", "htp://up.example/", "http://", "")
  with_tool(() => {
    result = run_command("{usual} --probe={wrong}")
    expect result.exit_code == 2 and result.stdout == "" and result.stderr.contains("probe")
    expect run_command("{usual} --probe HTTPS://up.example") == CommandResult {}
  })
}

// Serves two sites, and returns their pages. /prices is missing, and /old has moved.
fn first_versions() -> Text {
  Web.serve("http://ann.example/team", html(""))
  Web.serve("http://ann.example/help", redirect(302, "/faq"))
  Web.serve("http://ann.example/faq", html("<h2 id=fees>"))
  Web.serve("http://ann.example/news", html("<p id=latest>Monday"))
  Web.serve("http://b.example/old", redirect(301, "/new"))
  Web.serve("http://b.example/new", html(""))
  page("ann", "", ["/prices", "/team", "/help#fees", "/news", "http://b.example/old"])
    + page_with("ann", "faq", "<h2 id=fees>")
    + page_with("ann", "news", "<p id=latest>Monday")
    + page("bob", "", ["http://ann.example/team"])
}

// Ann publishes /prices, deletes /team and renames an anchor. /news fails, but hasn't changed.
fn second_versions() -> Text {
  Web.serve("http://ann.example/prices", html(""))
  Web.serve("http://ann.example/team", not_found)
  Web.serve("http://ann.example/faq", html("<h2 id=parking>"))
  Web.serve("http://ann.example/news", not_found)
  page_with("ann", "prices", "<p>Prices")
    + deletion("ann", "team")
    + page_with("ann", "faq", "<h2 id=parking>")
    + page_with("ann", "news", "<p id=latest>Tuesday")
}

const report_of_second_versions = """
  Link report for ann

  Broken (2)
    http://ann.example/help#fees
      the page has no anchor #fees
      on http://ann.example/
    http://ann.example/team
      HTTP 404
      on http://ann.example/

  Moved permanently (1)
    http://b.example/old
      now at http://b.example/new
      on http://ann.example/

  """

test "a page that's published, deleted or given other anchors has its links checked again"
    with scenarios {
  with_tool(() => {
    expect run_command(usual, input: first_versions()) == CommandResult {}
    expect report_of("ann").contains("Broken (1)\n  http://ann.example/prices\n")

    expect run_command(usual, input: second_versions()) == CommandResult {}
    expect report_of("ann") == report_of_second_versions
    expect report_of("bob").contains("Broken (1)\n  http://ann.example/team\n")
  })
}

test "the next run makes the checks that a change was owed" with scenarios {
  (signal, delay) = each<(unix.SignalKind, Duration)>((:term, 100ms), (:term, 2.5s), (:kill, 2.5s))
  with_tool(() => {
    _ = run_command(usual, input: first_versions())
    process = start_command(usual)
    process.type_text(second_versions())
    wait(delay)  // The first request is sent after two seconds, and takes one.
    stop(process, signal)

    expect run_command(usual) == CommandResult {}
    expect report_of("ann") == report_of_second_versions
  })
}

test "whatever fails, a page's change isn't kept without its checks" with scenarios {
  arguments = "{usual} --failures 1"
  renamed = page_with("bob", "faq", "<h2 id=parking>")
  Web.serve("http://bob.example/faq", html("<h2 id=fees>"))
  with_tool(() => {
    input = page("ann", "", ["//bob.example/faq#fees"]) + page_with("bob", "faq", "<h2 id=fees>")
    _ = run_command(arguments, input: input)
    Web.serve("http://bob.example/faq", html("<h2 id=parking>"))
    edited = simulate(() => run_command(arguments, input: renamed))
    were_all_tries_inconclusive = edited.stderr.count("couldn't check") == 3

    // If the page was kept, then sending it again is no change. The link worked before, so it's
    // listed only if it was checked again, and lacked its anchor or met a fetch command that hung.
    expect run_command(arguments, input: renamed) == CommandResult {}
    expect report_of("ann").contains("Broken (1)") or were_all_tries_inconclusive
  })
}

test "a recheck needs a client who has sent a page or a deletion, in any run" with scenarios {
  with_tool(() => {
    result = run_command(usual, input: recheck("ann", "all") + deletion("ann", ""))
    expect result
      == CommandResult { exit_code: 1, stderr: "skipped line 1: \"ann\" has never sent a page\n" }
    expect run_command(usual, input: recheck("ann", "all")).exit_code == 0
    expect run_command(usual, input: recheck("anne", "all")).exit_code == 1
    expect report_of("anne") == "no report"
  })
}

test "the next run makes the checks that a recheck was owed, and prints nothing" with scenarios {
  (signal, delay) = each<(unix.SignalKind, Duration)>((:term, 100ms), (:term, 2.5s), (:kill, 2.5s))
  with_tool(() => {
    _ = run_command(usual, input: page("ann", "", ["/a", "/b"]))
    for name in ["a", "b"] { Web.serve("http://ann.example/{name}", html("")) }
    process = start_command(usual)
    process.type_text(recheck("ann", "listed"))
    wait(delay)
    stop(process, signal)
    expect process.stdout() == ""

    expect run_command(usual) == CommandResult {}
    expect report_of("ann") == all_clear("ann")
  })
}

fn expect_answer(client: Str, which: Str, working: Int, failing: Int) {
  expect run_command(usual, input: recheck(client, which))
    == CommandResult { stdout: answer(client, which, working, failing, 0) }
}

test "a recheck is answered with its counts, and brings every client's report up to date"
    with scenarios {
  with_tool(() => {
    expect run_command(usual, input: first_versions() + recheck("ann", "all")) == CommandResult {
      stdout: `{"client":"ann","recheck":"all","working":4,"failing":1,"unknown":0}` + "\n",
    }

    expect run_command(usual, input: second_versions()) == CommandResult {}
    expect_answer("ann", "listed", working: 1, failing: 2)
    expect report_of("ann") == report_of_second_versions

    Web.serve("http://ann.example/team", html(""))
    expect_answer("bob", "listed", working: 1, failing: 0)
    expect not report_of("ann").contains("/team") and report_of("bob") == all_clear("bob")
    expect_answer("ann", "HTTP://Ann.example/faq#parking", working: 0, failing: 1)
  })
}

test "a 429 and being offline are unknown, and what isn't a link isn't counted" with scenarios {
  Web.serve("http://b.example/guarded", forbidden)
  Web.serve("http://b.example/busy", too_many_requests(0s))
  for address in ["http://b.example/a", probe] { Web.serve(address, unreachable) }
  input = page("ann", "", [
    "http://b.example/guarded",
    "http://b.example/busy",
    "http://b.example/a",
    "htp://b.example/",
    "mailto:ann@b.example",
  ])
  with_tool(() => {
    result = run_command("{usual} --probe {probe}", input: input + recheck("ann", "all"))
    expect result.exit_code == 0 and result.stderr.contains("offline")
    expect result.stdout == answer("ann", "all", 0, 1, 2)
  })
}

test "rechecks that come together share a check, and each is answered" with scenarios {
  address = "http://b.example/v"
  Web.serve(address, html("<p id=here>"))
  input = page("ann", "", ["//b.example/v#here", "//b.example/v#gone"])
    + page("ann", "two", ["//b.example/v#gone"])
    + page("bob", "", [address])
    + recheck("ann", address).repeat(3)
  with_tool(() => {
    expect run_command(usual, input: input)
      == CommandResult { stdout: answer("ann", address, 1, 1, 0).repeat(3) }
    expect Web.visits_to(address).size == 3  // The last two are the retries of #gone.
  })
}

test "a bad recheck gets no answer, and one with no links counts nothing" with scenarios {
  Web.serve("http://b.example/a", html(""))
  input = page("ann", "", ["//b.example/a"])
    + recheck("anne", "all")
    + recheck("ann", "everything")
    + `{"client":"ann","recheck":"all","page":"http://ann.example/","deleted":true}`
    + "\n"
    + recheck("ann", "http://b.example/other")
  with_tool(() => {
    result = run_command(usual, input: input)
    expect result.exit_code == 1 and result.stderr.count("skipped") == 3
    expect result.stdout == answer("ann", "http://b.example/other", 0, 0, 0)
  })
}

test "an answer is printed at once, but not before the report is on disk" with scenarios {
  is_disk_slow = each(false, true)
  with_tool(() => {
    _ = run_command(usual, input: page("ann", "", ["/menu"]))
    Web.serve("http://ann.example/menu", html(""))
    process = start_command(usual)
    wait(10s)
    if is_disk_slow { set_disk_fault(:slow(1s)) }
    process.type_text(recheck("ann", "listed"))
    wait_for(if is_disk_slow { 30s } else { 1.2s }, () => process.stdout() != "")
    expect process.stdout() == answer("ann", "listed", 1, 0, 0)
    expect report_of("ann") == all_clear("ann")
  })
}

test "whatever fails, an answer is printed only if the report shows its results" with scenarios {
  with_tool(() => {
    _ = run_command(usual, input: page("ann", "", ["/menu"]))
    Web.serve("http://ann.example/menu", html(""))
    result = simulate(() => run_command(usual, input: recheck("ann", "listed")))
    if result.exit_code == 0 { expect result.stdout.count("\n") == 1 }
    if result.stdout == answer("ann", "listed", 1, 0, 0) {
      expect report_of("ann") == all_clear("ann")
    }
  })
}

test "an answer that can't be printed is logged, and the work goes on" with scenarios {
  with_tool(() => {
    process = start_command(usual, has_piped_output: true)
    process.close_output()
    process.type_text(page("ann", "", ["/gone"]) + recheck("ann", "all"))
    process.close_input()
    expect process.wait_for_exit(1h) == 1 and process.stderr().contains("couldn't print")
    expect report_of("ann").contains("Broken (1)")
  })
}

test "a dismissal names just one link, and lasts until it's restored" with scenarios {
  (readme, moved, short) =
    ("http://code.example/readme", "http://b.example/old", "http://b.example/short")
  Web.serve(profile, denied)
  Web.serve(readme, html("<h2 id=user-content-install>Install</h2>"))
  Web.serve(moved, redirect(301, "/new"))
  Web.serve("http://b.example/new", html("hello"))
  Web.serve(short, redirect(302, profile))
  home = page("ann", "", [
    profile,
    "http://code.example/readme#install",
    "http://code.example/readme#usage",
    moved,
    "http://b.example/new",
    short,
  ])
  others = Set.of<Text>(["{readme}#usage", moved, short])
  with_tool(() => {
    expect run_command(usual, input: home) == CommandResult {}

    var input = dismiss("ann", "HTTP://Social.Example:80/x/../ann")
      + dismiss("ann", "{readme}#install")
      + dismiss("ann", profile)
      + recheck("ann", "listed")
    expect run_command(usual, input: input)
      == CommandResult { stdout: answer("ann", "listed", 1, 2, 0) }
    expect listed_links("ann") == others

    input = deletion("ann", "") + home + recheck("ann", "all")
    expect run_command(usual, input: input)
      == CommandResult { stdout: answer("ann", "all", 2, 2, 0) }
    expect listed_links("ann") == others

    input = restore("ann", profile)
      + restore("ann", "http://b.example/new")
      + restore("ann", readme)
      + recheck("ann", "all")
    expect run_command(usual, input: input)
      == CommandResult { stdout: answer("ann", "all", 2, 3, 0) }
    expect listed_links("ann") == others.union(Set.of([profile]))

    dismissing = `{"client":"ann","dismiss":"http://social.example/ann",`
    input = dismiss("ann", "/old")
      + dismiss("ann", "http://b.example/olde")
      + dismiss("zed", moved)
      + restore("zed", profile)
      + [
        `"recheck":"all"}`,
        `"restore":"http://code.example/readme#install"}`,
        `"page":"http://ann.example/","deleted":true}`,
      ]
        .map(rest => "{dismissing}{rest}\n")
        .join("")
      + recheck("ann", "listed")
    result = run_command(usual, input: input)
    expect result.exit_code == 1 and result.stdout == answer("ann", "listed", 1, 3, 0)
    for number in 1..=7 { expect result.stderr.contains("skipped line {number}: ") }
    expect listed_links("ann") == others.union(Set.of([profile]))
  })
}

test "a dismissed link needs no fetch command, even if it's due, changed and rechecked"
    with scenarios {
  Web.serve(profile, denied)
  with_tool(() => {
    expect run_command(usual, input: page("ann", "", [profile])) == CommandResult {}
    expect run_command(usual, input: dismiss("ann", profile)) == CommandResult {}
    expect report_of("ann") == all_clear("ann")

    Exec.only_scripts = true
    input = Line { client: "ann", page: profile, html: "" }.text() + recheck("ann", "all")
    expect run_command("{usual} --recheck 1ms", input: input)
      == CommandResult { stdout: answer("ann", "all", 0, 0, 0) }
    expect report_of("ann") == all_clear("ann")
  })
}

test "whatever fails, a link that a dismissal has taken off the report stays off" with scenarios {
  Web.serve(profile, denied)
  arguments = "{usual} --failures 1"
  with_tool(() => {
    _ = run_command(arguments, input: page("ann", "", [profile]))
    dismissed = simulate(() => run_command(arguments, input: dismiss("ann", profile)))
    was_off = report_of("ann") == all_clear("ann")

    expect run_command(arguments) == CommandResult {}
    if dismissed.exit_code == 0 or was_off { expect report_of("ann") == all_clear("ann") }
  })
}

test "a dismissal and a restore reach just that client's report, as promptly as an edit"
    with scenarios {
  Web.serve(profile, denied)
  with_tool(() => {
    process = start_command(usual)
    process.type_text(page("ann", "a", [profile]) + page("ann", "b", [profile]))
    process.type_text(page("bob", "", [profile]))
    wait(1h)
    (anns, bobs) = (report_of("ann"), report_of("bob"))
    expect anns.contains("Check by hand (1)") and bobs.contains("Check by hand (1)")

    process.type_text(dismiss("ann", profile).repeat(2))
    wait(2.1s)
    expect report_of("ann") == all_clear("ann") and report_of("bob") == bobs
    process.type_text(restore("ann", profile))
    wait(2.1s)
    expect report_of("ann") == anns
    process.close_input()
    expect process.wait_for_exit(1s) == 0 and process.stdout() == ""
  })
}

test "a dismissal outlasts a stop, and the link's leaving the pages" with scenarios {
  (signal, delay) = each<(unix.SignalKind, Duration)>((:term, 100ms), (:kill, 2.1s))
  Web.serve(profile, denied)
  with_tool(() => {
    _ = run_command(usual, input: page("ann", "", [profile]) + page("bob", "", [profile]))
    process = start_command(usual)
    process.type_text(dismiss("ann", profile))
    wait(delay)
    stop(process, signal)

    for line in [deletion("ann", ""), page("ann", "new", [profile])] {
      expect run_command(usual, input: line) == CommandResult {}
      expect report_of("ann") == all_clear("ann")
    }
  })
}

test "only a link on the client's own pages can be dismissed, but any can be restored"
    with scenarios {
  Web.serve(profile, denied)
  input = page("ann", "", [profile])
    + page("bob", "", [])
    + dismiss("bob", profile)
    + dismiss("ann", "{profile}#bio")
    + dismiss("zed", profile)
    + restore("zed", profile)
    + dismiss("ann", profile)
    + deletion("ann", "")
    + dismiss("ann", profile)
    + restore("ann", profile).repeat(2)
    + page("ann", "", [profile])
    + page("bob", "", [profile])
  with_tool(() => {
    expect run_command(usual, input: input) == CommandResult {
      exit_code: 1,
      stderr: """
        skipped line 3: "http://social.example/ann" is on none of that client's pages
        skipped line 4: "http://social.example/ann#bio" is on none of that client's pages
        skipped line 5: "zed" has never sent a page
        skipped line 6: "zed" has never sent a page
        skipped line 9: "http://social.example/ann" is on none of that client's pages

        """,
    }

    expect report_of(each("ann", "bob")).contains(profile) and report_of("zed") == "no report"
  })
}

test "a kill doesn't join up the failures on either side of a fresh start and a success"
    with scenarios {
  address = "http://ann.example/flaky"
  linking = page("ann", "", [address])
  (leave, come_back) =
    each((dismiss("ann", address), restore("ann", address)), (page("ann", "", []), linking))
  with_tool(() => {
    process = start_command(usual)
    process.type_text(linking)
    wait(15m)
    process.type_text(leave)
    wait(10m)  // The link is forgotten when its retry falls due.
    Web.serve(address, html(""))
    process.type_text(come_back)
    wait(10s)
    expect Web.visits_to(address).size == 3
    stop(process, :kill)

    Web.serve(address, server_error)
    _ = start_command(usual)
    wait(1m)
    expect report_of("ann") == all_clear("ann")
  })
}

test "a check that began before a dismissed link's page was deleted doesn't vouch for it"
    with scenarios {
  team = "http://ann.example/team"
  (client, line) = each(("bob", page("bob", "", [team])), ("ann", restore("ann", team)))
  is_killed = each(false, true)
  Web.serve(team, html(""))
  with_tool(() => {
    process = start_command(usual)
    process.type_text(page("ann", "", [team]))
    wait(2.5s)  // The request is sent after two seconds, and takes one.
    process.type_text(dismiss("ann", team) + deletion("ann", "team") + line)
    wait(1s)
    Web.serve(team, not_found)
    if is_killed {
      wait(1.2s)  // The lines are on disk, and the host's gap isn't over.
      stop(process, :kill)
      _ = start_command(usual)
    }

    wait(21m)
    expect listed_links(client).keys() == [team] and Web.visits_to(team).size == 1 + 3
  })
}

test "a kill doesn't lose a restored link's check" with scenarios {
  arguments = "{usual} --retry 40s"
  (linking, restoring) = (page("ann", "", [profile]), restore("ann", profile))
  lines = each(restoring, page("ann", "", []) + restoring + linking)
  delay = each(2.1s, 6s)
  Web.serve(profile, html(""))
  with_tool(() => {
    process = start_command(arguments)
    process.type_text(linking)
    wait(2m)  // The check that worked is on disk.
    process.type_text(dismiss("ann", profile))
    wait(3s)
    Web.serve(profile, not_found)
    wait(3s)
    process.type_text(lines)
    wait(delay)
    stop(process, :kill)

    expect run_command(arguments) == CommandResult {}
    expect report_of("ann") == only_broken(profile, "HTTP 404")
  })
}

test "the worker doesn't sit out a pause for a link that nobody wants" with scenarios {
  (arguments, other) = ("{usual} --retry 100ms", "http://social.example/bob")
  line = each(dismiss("ann", profile), page("ann", "", []), deletion("ann", ""))
  Web.serve(profile, too_many_requests(1h))
  with_tool(() => {
    var process = start_command(arguments)
    process.type_text(page("ann", "", [profile]))
    wait(10s)
    stop(process, :term)

    process = start_command(arguments)
    process.type_text(line)
    process.close_input()
    expect process.wait_for_exit(1s) == 0

    // The pause still binds the next run.
    expect run_command(arguments, input: page("bob", "", [other])) == CommandResult {}
    [refused] = Web.visits_to(profile) else panic("it's asked once")
    expect pause_between(refused, Web.visits_to(other)[0]) >= 1h
  })
}

test "a link that comes and goes during its host's pause holds up no exit" with scenarios {
  arguments = "{usual} --failures 1"
  Web.serve("http://b.example/a", "HTTP/1.1 503 Service Unavailable\nRetry-After: 3600\n\n")
  with_tool(() => {
    expect run_command(arguments, input: page("ann", "", ["//b.example/a"])) == CommandResult {}

    Exec.only_scripts = true
    for input in [
      page("ann", "two", ["//b.example/b"]) + dismiss("ann", "http://b.example/b"),
      page("ann", "three", ["//b.example/c"]) + page("ann", "three", []),
    ] {
      began = Clock.monotonic()
      expect run_command(arguments, input: input) == CommandResult {}
      expect Clock.monotonic() - began < 1s
    }
  })
}
