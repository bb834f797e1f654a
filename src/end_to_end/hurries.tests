// The checks that a page's change or a recheck asks for, and a recheck's answer.
import unix
import server/scenarios {
  CommandResult, run_command, set_disk_fault, start_command, wait, wait_for,
}
import ../main { stop, usual, with_tool }
import ./fake_web {
  FakeWeb, Web, forbidden, html, not_found, probe, redirect, too_many_requests, unreachable,
}
import ./lines { answer, deletion, page, page_with, recheck }
import ./report_files { all_clear, report_of }

with Web = FakeWeb.new()

// Serves two sites, and returns their pages. /prices is missing, and /old has moved.
fn first_versions() -> Text {
  Web.serve("http://ann.example/team", html(""))
  Web.serve("http://ann.example/help", redirect(302, "/faq"))
  Web.serve("http://ann.example/faq", html("<h2 id=fees>"))
  Web.serve("http://ann.example/news", html("<p id=latest>Monday"))
  Web.serve("http://b.example/old", redirect(301, "/new"))
  Web.serve("http://b.example/new", html(""))
  page("ann", "", ["/prices", "/team", "/help#fees", "/news", "http://b.example/old"])
    + page_with("ann", "faq", "<h2 id=fees>")
    + page_with("ann", "news", "<p id=latest>Monday")
    + page("bob", "", ["http://ann.example/team"])
}

// Ann publishes /prices, deletes /team and renames an anchor. /news fails, but hasn't changed.
fn second_versions() -> Text {
  Web.serve("http://ann.example/prices", html(""))
  Web.serve("http://ann.example/team", not_found)
  Web.serve("http://ann.example/faq", html("<h2 id=parking>"))
  Web.serve("http://ann.example/news", not_found)
  page_with("ann", "prices", "<p>Prices")
    + deletion("ann", "team")
    + page_with("ann", "faq", "<h2 id=parking>")
    + page_with("ann", "news", "<p id=latest>Tuesday")
}

const report_of_second_versions = """
  Link report for ann

  Broken (2)
    http://ann.example/help#fees
      the page has no anchor #fees
      on http://ann.example/
    http://ann.example/team
      HTTP 404
      on http://ann.example/

  Moved permanently (1)
    http://b.example/old
      now at http://b.example/new
      on http://ann.example/

  """

fn expect_answer(client: Str, which: Str, working: Int, failing: Int) {
  expect run_command(usual, input: recheck(client, which))
    == CommandResult { stdout: answer(client, which, working, failing, 0) }
}

test "a page that's published, deleted or given other anchors has its links checked again"
    with scenarios {
  with_tool(() => {
    expect run_command(usual, input: first_versions()) == CommandResult {}
    expect report_of("ann").contains("Broken (1)\n  http://ann.example/prices\n")

    expect run_command(usual, input: second_versions()) == CommandResult {}
    expect report_of("ann") == report_of_second_versions
    expect report_of("bob").contains("Broken (1)\n  http://ann.example/team\n")
  })
}

test "the next run makes the checks that a change was owed" with scenarios {
  (signal, delay) = each<(unix.SignalKind, Duration)>((:term, 100ms), (:term, 2.5s), (:kill, 2.5s))
  with_tool(() => {
    _ = run_command(usual, input: first_versions())
    process = start_command(usual)
    process.type_text(second_versions())
    wait(delay)  // The first request is sent after two seconds, and takes one.
    stop(process, signal)

    expect run_command(usual) == CommandResult {}
    expect report_of("ann") == report_of_second_versions
  })
}

test "whatever fails, a page's change isn't kept without its checks" with scenarios {
  arguments = "{usual} --failures 1"
  renamed = page_with("bob", "faq", "<h2 id=parking>")
  Web.serve("http://bob.example/faq", html("<h2 id=fees>"))
  with_tool(() => {
    input = page("ann", "", ["//bob.example/faq#fees"]) + page_with("bob", "faq", "<h2 id=fees>")
    _ = run_command(arguments, input: input)
    Web.serve("http://bob.example/faq", html("<h2 id=parking>"))
    edited = simulate(() => run_command(arguments, input: renamed))
    were_all_tries_inconclusive = edited.stderr.count("couldn't check") == 3

    // If the page was kept, then sending it again is no change. The link worked before, so it's
    // listed only if it was checked again, and lacked its anchor or met a fetch command that hung.
    expect run_command(arguments, input: renamed) == CommandResult {}
    expect report_of("ann").contains("Broken (1)") or were_all_tries_inconclusive
  })
}

test "a recheck is answered with its counts, and brings every client's report up to date"
    with scenarios {
  with_tool(() => {
    expect run_command(usual, input: first_versions() + recheck("ann", "all")) == CommandResult {
      stdout: `{"client":"ann","recheck":"all","working":4,"failing":1,"unknown":0}` + "\n",
    }

    expect run_command(usual, input: second_versions()) == CommandResult {}
    expect_answer("ann", "listed", working: 1, failing: 2)
    expect report_of("ann") == report_of_second_versions

    Web.serve("http://ann.example/team", html(""))
    expect_answer("bob", "listed", working: 1, failing: 0)
    expect not report_of("ann").contains("/team") and report_of("bob") == all_clear("bob")
    expect_answer("ann", "HTTP://Ann.example/faq#parking", working: 0, failing: 1)
  })
}

test "a 429 and being offline are unknown, and what isn't a link isn't counted" with scenarios {
  Web.serve("http://b.example/guarded", forbidden)
  Web.serve("http://b.example/busy", too_many_requests(0s))
  for address in ["http://b.example/a", probe] { Web.serve(address, unreachable) }
  input = page("ann", "", [
    "http://b.example/guarded",
    "http://b.example/busy",
    "http://b.example/a",
    "htp://b.example/",
    "mailto:ann@b.example",
  ])
  with_tool(() => {
    result = run_command("{usual} --probe {probe}", input: input + recheck("ann", "all"))
    expect result.exit_code == 0 and result.stderr.contains("offline")
    expect result.stdout == answer("ann", "all", 0, 1, 2)
  })
}

test "rechecks that come together share a check, and each is answered" with scenarios {
  address = "http://b.example/v"
  Web.serve(address, html("<p id=here>"))
  input = page("ann", "", ["//b.example/v#here", "//b.example/v#gone"])
    + page("ann", "two", ["//b.example/v#gone"])
    + page("bob", "", [address])
    + recheck("ann", address).repeat(3)
  with_tool(() => {
    expect run_command(usual, input: input)
      == CommandResult { stdout: answer("ann", address, 1, 1, 0).repeat(3) }
    expect Web.visits_to(address).size == 3  // The last two are the retries of #gone.
  })
}

test "a recheck needs a client who has sent a page or a deletion, in any run" with scenarios {
  with_tool(() => {
    result = run_command(usual, input: recheck("ann", "all") + deletion("ann", ""))
    expect result
      == CommandResult { exit_code: 1, stderr: "skipped line 1: \"ann\" has never sent a page\n" }
    expect run_command(usual, input: recheck("ann", "all")).exit_code == 0
    expect run_command(usual, input: recheck("anne", "all")).exit_code == 1
    expect report_of("anne") == "no report"
  })
}

test "a bad recheck gets no answer, and one with no links counts nothing" with scenarios {
  Web.serve("http://b.example/a", html(""))
  input = page("ann", "", ["//b.example/a"])
    + recheck("anne", "all")
    + recheck("ann", "everything")
    + `{"client":"ann","recheck":"all","page":"http://ann.example/","deleted":true}`
    + "\n"
    + recheck("ann", "http://b.example/other")
  with_tool(() => {
    result = run_command(usual, input: input)
    expect result.exit_code == 1 and result.stderr.count("skipped") == 3
    expect result.stdout == answer("ann", "http://b.example/other", 0, 0, 0)
  })
}

test "the next run makes the checks that a recheck was owed, and prints nothing" with scenarios {
  (signal, delay) = each<(unix.SignalKind, Duration)>((:term, 100ms), (:term, 2.5s), (:kill, 2.5s))
  with_tool(() => {
    _ = run_command(usual, input: page("ann", "", ["/a", "/b"]))
    for name in ["a", "b"] { Web.serve("http://ann.example/{name}", html("")) }
    process = start_command(usual)
    process.type_text(recheck("ann", "listed"))
    wait(delay)
    stop(process, signal)
    expect process.stdout() == ""

    expect run_command(usual) == CommandResult {}
    expect report_of("ann") == all_clear("ann")
  })
}

test "an answer is printed at once, but not before the report is on disk" with scenarios {
  is_disk_slow = each(false, true)
  with_tool(() => {
    _ = run_command(usual, input: page("ann", "", ["/menu"]))
    Web.serve("http://ann.example/menu", html(""))
    process = start_command(usual)
    wait(10s)
    if is_disk_slow { set_disk_fault(:slow(1s)) }
    process.type_text(recheck("ann", "listed"))
    wait_for(if is_disk_slow { 30s } else { 1.2s }, () => process.stdout() != "")
    expect process.stdout() == answer("ann", "listed", 1, 0, 0)
    expect report_of("ann") == all_clear("ann")
  })
}

test "whatever fails, an answer is printed only if the report shows its results" with scenarios {
  with_tool(() => {
    _ = run_command(usual, input: page("ann", "", ["/menu"]))
    Web.serve("http://ann.example/menu", html(""))
    result = simulate(() => run_command(usual, input: recheck("ann", "listed")))
    if result.exit_code == 0 { expect result.stdout.count("\n") == 1 }
    if result.stdout == answer("ann", "listed", 1, 0, 0) {
      expect report_of("ann") == all_clear("ann")
    }
  })
}

test "an answer that can't be printed is logged, and the work goes on" with scenarios {
  with_tool(() => {
    process = start_command(usual, has_piped_output: true)
    process.close_output()
    process.type_text(page("ann", "", ["/gone"]) + recheck("ann", "all"))
    process.close_input()
    expect process.wait_for_exit(1h) == 1 and process.stderr().contains("couldn't print")
    expect report_of("ann").contains("Broken (1)")
  })
}
