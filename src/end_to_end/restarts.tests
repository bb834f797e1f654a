// What the next run goes on from, after an exit, a signal or a crash.
import unix
import server/scenarios {
  CommandResult, move_clock, read_file, read_file_bytes, run_command, start_command, wait,
  write_file,
}
import ../main { stop, usual, with_tool }
import ./fake_web {
  FakeWeb, Web, html, is_just_over, pause_between, redirect, server_error, too_many_requests,
  up_or_down,
}
import ./lines { page }
import ./report_files { all_clear, only_listed, report_of }

with Web = FakeWeb.new()

test "the next run knows the pages that an earlier one was given" with scenarios {
  with_tool(() => {
    _ = run_command(usual, input: page("ann", "a", ["/gone"]) + page("ann", "b", ["/gone"]))
    expect run_command(usual, input: page("ann", "b", [])) == CommandResult {}
    expect report_of("ann").ends_with("HTTP 404\n    on http://ann.example/a\n")
  })
}

test "a later run checks only what's due" with scenarios {
  with_tool(() => {
    _ = run_command(usual, input: page("ann", "", ["/gone"]))
    Web.serve("http://ann.example/gone", html(""))
    _ = run_command(usual)
    expect Web.visits_to("http://ann.example/gone").size == 3
    expect report_of("ann").contains("Broken (1)")
    wait(24h)
    _ = run_command(usual)
    expect report_of("ann") == all_clear("ann")
  })
}

test "a stricter run takes a broken link off the report until it's confirmed again" with scenarios {
  option = each("--retry 1h", "--failures 5")
  with_tool(() => {
    _ = run_command(usual, input: page("ann", "", ["/gone"]))
    expect report_of("ann").contains("Broken (1)")

    _ = start_command("{usual} {option}")
    wait(1s)
    expect report_of("ann") == all_clear("ann")
    wait(3h)
    expect report_of("ann").contains("Broken (1)")
  })
}

test "a run begins by mending what a crash left behind" with scenarios {
  with_tool(() => {
    _ = run_command(usual, input: page("ann", "", ["/gone"]))
    report = report_of("ann")
    write_file("work/reports/ann.txt", all_clear("ann"))
    write_file("work/pages/.ann.partial", "nonsense")
    _ = start_command(usual)
    wait(1s)
    expect report_of("ann") == report
  })
}

test "a damaged file stops the worker, and is left alone" with scenarios {
  file = each("pages/ann", "checks")
  with_tool(() => {
    write_file("work/{file}", "nonsense")
    expect run_command(usual, input: page("ann", "", []))
      == CommandResult { exit_code: 3, stderr: "linkcheck: {file} is damaged in work\n" }
    expect read_file("work/{file}") == "nonsense"
  })
}

test "a saved address that has been damaged is noticed" with scenarios {
  with_tool(() => {
    _ = run_command(usual, input: page("ann", "", ["/gone"]))
    saved = read_file_bytes("work/pages/ann") else panic("the pages were saved")
    write_file("work/pages/ann", saved.replace("http://ann.example/g", "http:6/ann.example/g"))
    expect run_command(usual)
      == CommandResult { exit_code: 3, stderr: "linkcheck: pages/ann is damaged in work\n" }
  })
}

test "a steady stream of checks doesn't put off saving them" with scenarios {
  arguments = "{usual} --failures 1"
  input = page("ann", "", List.filled_by(30, n => "/{n}"))
  with_tool(() => {
    process = start_command(arguments)
    process.type_text(input)
    wait(70s)
    stop(process, :kill)

    expect run_command(arguments) == CommandResult {}
    expect report_of("ann").contains("Broken (30)")
    expect Web.visits_to("http://ann.example/0").size == 1
  })
}

test "whatever fails, the next run's report matches the pages that were saved" with scenarios {
  with_tool(() => {
    arguments = "{usual} --failures 1"
    _ = run_command(arguments, input: page("ann", "", ["/old"]))
    edited = simulate(() => run_command(arguments, input: page("ann", "", ["/new"])))
    has_dropped_old = not report_of("ann").contains("/old")

    wait(24h)
    expect run_command(arguments) == CommandResult {}
    report = report_of("ann")
    expect report.contains("Broken (1)")
    if edited.exit_code == 0 or has_dropped_old { expect report.contains("/new") }
  })
}

test "a kill doesn't put a mended link back on the report" with scenarios {
  with_tool(() => {
    _ = run_command(usual, input: page("ann", "", ["/menu"]))
    Web.serve("http://ann.example/menu", html(""))
    wait(24h)
    process = start_command(usual)
    wait(10s)
    expect report_of("ann") == all_clear("ann")
    stop(process, :kill)

    _ = start_command(usual)
    wait(1s)
    expect report_of("ann") == all_clear("ann")
  })
}

data Run { is_up: Bool, seconds: u8 }

type Runs = List<Run> where it.size <= 5

test "a restart leaves a report as it was, or brings it up to date" (runs: Runs) with scenarios {
  arguments = "{usual} --failures 2 --retry 5s --recheck 20s"
  with_tool(() => {
    var process = start_command(arguments)
    process.type_text(page("ann", "", ["/flaky"]))
    wait(2.5s)
    for run in runs {
      Web.serve("http://ann.example/flaky", up_or_down(run.is_up))
      wait(1s * Int(run.seconds))
      stop(process, :kill)
      told = report_of("ann")

      process = start_command(arguments)
      wait(1s)  // This is within the first gap, so nothing new has been learned.
      expect report_of("ann") == told or (report_of("ann") == all_clear("ann")) == run.is_up
    }
  })
}

test "failures stay separated across a kill, and when the clock is set" with scenarios {
  with_tool(() => {
    process = start_command(usual)
    process.type_text(page("ann", "", ["/gone"]))
    wait(10s)
    move_clock(each(1h, -1h))
    wait(2m)
    stop(process, :kill)

    expect run_command(usual) == CommandResult {}
    [first, second, third] = Web.visits_to("http://ann.example/gone") else panic("three are needed")
    expect second.began - first.began > 10m and third.began - second.began > 10m
    expect report_of("ann").contains("Broken (1)")
  })
}

test "setting the clock back between runs doesn't put off a retry" with scenarios {
  with_tool(() => {
    process = start_command(usual)
    process.type_text(page("ann", "", ["/gone"]))
    wait(10s)
    stop(process, :term)
    move_clock(-5h)

    expect run_command(usual) == CommandResult {}
    [first, second, _] = Web.visits_to("http://ann.example/gone") else panic("three are needed")
    expect is_just_over(pause_between(first, second), 10m)
  })
}

test "a kill doesn't join up the failures on either side of a success" with scenarios {
  with_tool(() => {
    process = start_command(usual)
    process.type_text(page("ann", "", ["/flaky"]))
    wait(15m)
    Web.serve("http://ann.example/flaky", html(""))
    wait(5m + 10s)
    expect Web.visits_to("http://ann.example/flaky").size == 3
    stop(process, :kill)

    Web.serve("http://ann.example/flaky", server_error)
    _ = start_command(usual)
    wait(1m)
    expect report_of("ann") == all_clear("ann")
  })
}

test "a kill doesn't join up the failures on either side of a redirect that works" with scenarios {
  (address, moved) = ("http://ann.example/old", redirect(301, "/new"))
  Web.serve(address, moved)
  Web.serve("http://ann.example/new", html(""))
  with_tool(() => {
    _ = run_command(usual, input: page("ann", "", ["/old"]))
    report = report_of("ann")
    expect report.contains("Moved permanently (1)")

    Web.serve(address, server_error)
    wait(24h)
    var process = start_command(usual)
    wait(15m)
    stop(process, :term)

    // This success changes no report, so nothing else would have it saved.
    Web.serve(address, moved)
    wait(10m)
    process = start_command(usual)
    wait(6s + 3s)  // Each of the two hops takes a gap and a second.
    expect Web.visits_to("http://ann.example/new").size == 2
    stop(process, :kill)

    Web.serve(address, server_error)
    wait(24h)
    _ = start_command(usual)
    wait(1m)
    expect Web.visits_to(address).size == 5 and report_of("ann") == report
  })
}

data Check { is_up: Bool, is_then_killed: Bool }

type Checks = List<Check> where it.size <= 8

test "kills never get a link called broken before it has failed enough in a row" (checks: Checks)
    with scenarios {
  address = "http://ann.example/flaky"
  arguments = "{usual} --failures 2 --retry 80s --recheck 80s"
  with_tool(() => {
    var process = start_command(arguments), failures_in_a_row = 0
    process.type_text(page("ann", "", ["/flaky"]))
    for done, check in checks {
      Web.serve(address, up_or_down(check.is_up))
      while Web.visits_to(address).size == done { wait(2s) }
      wait(3.5s)  // The request takes a second, and a crash may lose the two after that.
      failures_in_a_row = if check.is_up { 0 } else { failures_in_a_row + 1 }
      expect failures_in_a_row >= 2 or report_of("ann") == all_clear("ann")

      if check.is_then_killed {
        stop(process, :kill)
        process = start_command(arguments)
      }
    }
  })
}

test "a host that asks for a pause gets it, even across a kill" with scenarios {
  Web.serve("http://ann.example/a", too_many_requests(30m))
  with_tool(() => {
    process = start_command("{usual} --failures 1")
    process.type_text(page("ann", "", ["/a"]))
    wait(10s)
    stop(process, :kill)

    expect run_command("{usual} --failures 1") == CommandResult {}
    [first, second, _] = Web.visits_to("http://ann.example/a") else panic("it's tried three times")
    expect second.began - first.began > 30m
    expect report_of("ann") == only_listed("Check by hand", "http://ann.example/a", "HTTP 429")
  })
}

test "a short pause outlasts a restart too, whatever the gap was" with scenarios {
  (header, pause) = each(("", 1m), ("Retry-After: 10\n", 10s))
  gap = each(2s, 2m)
  signal = each(unix.SignalKind.term, :kill)
  Web.serve("http://ann.example/a", "HTTP/1.1 429 Slow Down\n{header}\n")
  with_tool(() => {
    process = start_command("{usual} --gap {gap}")
    process.type_text(page("ann", "", ["/a"]))
    wait(gap + 3.5s)
    stop(process, signal)

    expect run_command(usual, input: page("ann", "", ["/b"])) == CommandResult {}
    [refused] = Web.visits_to("http://ann.example/a") else panic("it's asked once")
    expect pause_between(refused, Web.visits_to("http://ann.example/b")[0]) >= pause
  })
}
