// These tests, and those in end_to_end/, run the real main on a simulated machine, whose fetch
// command asks a fake web. Those here are about starting, stopping and the options.
import exec
import unix
import server/scenarios {
  CommandResult, HostProcess, run_command, set_disk_fault, start_command, wait,
}
import ./end_to_end/fake_web {
  FakeWeb, Web, fake_fetch, html, is_just_over, pause_between, profile, redirect, too_many_requests,
}
import ./end_to_end/lines { deletion, dismiss, page }
import ./end_to_end/report_files { all_clear, report_of }

with Web = FakeWeb.new()

pub const usual = "--fetch fetch --folder work"

pub fn with_tool(scene: fn()) {
  scenarios.run(main, autostart: false, other_programs: fake_fetch, scene)
}

pub fn stop(process: HostProcess, signal: unix.SignalKind) {
  process.signal(signal)
  expect process.wait_for_exit(1s) is not none
}

test "a bad line is logged and skipped" with scenarios {
  with_tool(() => {
    result = run_command(usual, input: "\nnonsense\n" + page("ann", "", []))
    expect result.exit_code == 1 and result.stderr.starts_with("skipped line 2: ")
    expect report_of("ann") == all_clear("ann")
  })
}

test "a missing fetch command stops the worker" with scenarios {
  with_tool(() => {
    Exec.only_scripts = true
    expect run_command(usual, input: page("ann", "", ["/"])) == CommandResult {
      exit_code: 3,
      stderr: "linkcheck: can't run fetch: no such file or folder\n",
    }

    expect report_of("ann") == all_clear("ann")
  })
}

test "a second worker can't use the same folder" with scenarios {
  with_tool(() => {
    _ = start_command(usual)
    wait(1s)
    expect run_command(usual)
      == CommandResult { exit_code: 3, stderr: "linkcheck: another worker is using work\n" }
  })
}

test "a signal stops the worker, with its reports up to date" with scenarios {
  (signal, exit_code) =
    each((unix.SignalKind.term, 143), (unix.SignalKind.int, 130), (unix.SignalKind.hup, 129))
  with_tool(() => {
    process = start_command("{usual} --failures 1")
    process.type_text(page("ann", "", ["/gone", "/slow"]))
    wait(5.5s)  // The second request is under way.
    process.type_text(page("bob", "", ["//ann.example/gone"]))
    wait(50ms)
    process.signal(signal)
    expect process.wait_for_exit(5s) == exit_code
    expect Web.visits_to("http://ann.example/slow").size == 1
    expect report_of(each("ann", "bob")).contains("Broken (1)")
  })
}

test "pages that are read as a signal comes are on the last report" with scenarios {
  with_tool(() => {
    process = start_command("{usual} --failures 1")
    process.type_text(page("ann", "", ["/gone"]))
    wait(10s)
    expect report_of("ann").contains("Broken (1)")

    // The worker is held up in a save, so these pages wait in its queue.
    set_disk_fault(:slow(1s))
    process.type_text(page("cy", "", []))
    wait(2.5s)
    process.type_text(page("bob", "", ["//ann.example/gone"]) + page("ann", "", []))
    process.signal(:term)
    expect process.wait_for_exit(30s) == 143
    expect report_of("ann") == all_clear("ann") and report_of("bob").contains("Broken (1)")
  })
}

test "the worker doesn't sit out a pause for a link that nobody wants" with scenarios {
  (arguments, other) = ("{usual} --retry 100ms", "http://social.example/bob")
  line = each(dismiss("ann", profile), page("ann", "", []), deletion("ann", ""))
  Web.serve(profile, too_many_requests(1h))
  with_tool(() => {
    var process = start_command(arguments)
    process.type_text(page("ann", "", [profile]))
    wait(10s)
    stop(process, :term)

    process = start_command(arguments)
    process.type_text(line)
    process.close_input()
    expect process.wait_for_exit(1s) == 0

    // The pause still binds the next run.
    expect run_command(arguments, input: page("bob", "", [other])) == CommandResult {}
    [refused] = Web.visits_to(profile) else panic("it's asked once")
    expect pause_between(refused, Web.visits_to(other)[0]) >= 1h
  })
}

test "a link that comes and goes during its host's pause holds up no exit" with scenarios {
  arguments = "{usual} --failures 1"
  Web.serve("http://b.example/a", "HTTP/1.1 503 Service Unavailable\nRetry-After: 3600\n\n")
  with_tool(() => {
    expect run_command(arguments, input: page("ann", "", ["//b.example/a"])) == CommandResult {}

    Exec.only_scripts = true
    for input in [
      page("ann", "two", ["//b.example/b"]) + dismiss("ann", "http://b.example/b"),
      page("ann", "three", ["//b.example/c"]) + page("ann", "three", []),
    ] {
      began = Clock.monotonic()
      expect run_command(arguments, input: input) == CommandResult {}
      expect Clock.monotonic() - began < 1s
    }
  })
}

test "hosts are asked side by side, up to --jobs" with scenarios {
  (option, jobs) = each(("--jobs 3", 3), ("", 8), ("--jobs 9", 9))
  input = page("ann", "", List.filled_by(20, n => "//h{n % 10}.example/{n}"))
  with_tool(() => {
    expect run_command("{usual} {option} --failures 1", input: input) == CommandResult {}
    expect Web.most_at_once() == jobs and report_of("ann").contains("Broken (20)")
  })
}

test "--gap is the pause between a host's requests, and before a run's first" with scenarios {
  gap = each(500ms, 45s)
  Web.ask_for_gap(gap)
  Web.serve("http://ann.example/old", redirect(301, "/new"))
  with_tool(() => {
    for name in ["old", "other"] {
      input = page("ann", "", ["/{name}"])
      expect run_command("{usual} --failures 1 --gap {gap}", input: input) == CommandResult {}
    }

    [old_visit] = Web.visits_to("http://ann.example/old") else panic("it's checked once")
    [new_visit] = Web.visits_to("http://ann.example/new") else panic("it's checked once")
    expect is_just_over(pause_between(old_visit, new_visit), gap)
  })
}

test "--failures and --retry say when a link is broken" with scenarios {
  failures = each(2, 5)
  retry = each(1m, 1h)
  with_tool(() => {
    process = start_command("{usual} --failures {failures} --retry {retry}")
    process.type_text(page("ann", "", ["/gone"]))
    wait(retry * (failures - 1))
    expect report_of("ann") == all_clear("ann")
    wait(20s)
    expect report_of("ann").contains("Broken (1)")

    visits = Web.visits_to("http://ann.example/gone")
    expect visits.size == failures
    for i in 1..visits.size {
      expect is_just_over(pause_between(visits[i - 1], visits[i]), retry)
    }
  })
}

test "--recheck is how often a link is checked again, broken or not" with scenarios {
  (option, recheck) = each(("--recheck 1h", 1h), ("", 24h), ("--recheck 72h", 72h))
  Web.serve("http://x.example/", html(""))
  with_tool(() => {
    process = start_command("{usual} --failures 1 {option}")
    process.type_text(page("ann", "", ["//x.example", "//y.example"]))
    wait(recheck + 1m)
    for address in ["http://x.example/", "http://y.example/"] {
      [first, second] = Web.visits_to(address) else panic("it's checked twice")
      expect is_just_over(pause_between(first, second), recheck)
    }
  })
}

test "--timeout is how long a request may take" with scenarios {
  (option, timeout) = each(("--timeout 5s", 5s), ("", 30s), ("--timeout 2m", 2m))
  is_late = each(false, true)
  with_tool(() => {
    delay = if is_late { timeout + 1s } else { timeout - 1s }
    Exec.register("slow", exec.Script { steps: [:sleep(delay), :stdout(html(""))] })
    arguments = "--fetch slow --folder work --failures 1 {option}"
    expect run_command(arguments, input: page("ann", "", ["/"])) == CommandResult {}
    expect report_of("ann").contains("took too long to answer") == is_late
  })
}

test "anchors are checked in a page that's within --read-limit" with scenarios {
  Web.serve("http://ann.example/faq", html(" ".repeat(1000)))
  limit = each(500, 2000)
  with_tool(() => {
    arguments = "{usual} --failures 1 --read-limit {limit}"
    expect run_command(arguments, input: page("ann", "", ["/faq#tax"])) == CommandResult {}
    expect report_of("ann").contains("no anchor #tax") == (limit == 2000)
  })
}

test "an option that's out of range is refused" with scenarios {
  option = each(
    "--jobs 0",
    "--failures 0",
    "--retry 0s",
    "--gap=-1s",
    "--recheck 0s",
    "--timeout 0s",
    "--read-limit 0",
  )
  with_tool(() => { expect run_command("{usual} {option}").exit_code == 2 })
}

test "--probe takes only an http or https address" with scenarios {
  wrong = each("ftp://up.example/ok", "up.example", "htp://up.example/", "http://", "")
  with_tool(() => {
    result = run_command("{usual} --probe={wrong}")
    expect result.exit_code == 2 and result.stdout == "" and result.stderr.contains("probe")
    expect run_command("{usual} --probe HTTPS://up.example") == CommandResult {}
  })
}
