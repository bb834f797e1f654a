// Telling being offline from a dead host.
import unix
import server/scenarios { CommandResult, run_command, start_command, wait }
import ../main { stop, usual, with_tool }
import ./fake_web {
  FakeWeb, Web, html, pause_between, probe, redirect, too_many_requests, unreachable,
}
import ./lines { page }
import ./report_files { all_clear, only_broken, report_of }

with Web = FakeWeb.new()

test "being offline gets no link reported" with scenarios {
  addresses = List.filled_by(20, n => "http://h{n}.example/")
  for address in addresses + [probe] { Web.serve(address, html("")) }
  arguments = "{usual} --probe {probe}"
  with_tool(() => {
    input = page("ann", "", addresses)
    expect run_command(arguments, input: input) == CommandResult {}
    expect Web.visits_to(probe).is_empty()

    for address in addresses + [probe] { Web.serve(address, unreachable) }
    wait(24h)
    result = run_command(arguments)
    expect report_of("ann") == all_clear("ann")
    expect result.exit_code == 0 and result.stdout == "" and result.stderr.count("offline") == 60
    expect addresses.all(address => Web.visits_to(address).size == 1 + 3)
  })
}

test "an error counts if the probe gets any response but 407 or 511" with scenarios {
  status = each(200, 301, 401, 403, 404, 407, 429, 503, 511, 999)
  Web.serve(probe, redirect(status, "/next"))
  Web.serve("http://b.example/a", unreachable)
  with_tool(() => {
    result = run_command("{usual} --probe {probe}", input: page("ann", "", ["//b.example/a"]))
    is_offline = status is 407 | 511
    expect result.exit_code == 0 and result.stderr.contains("offline") == is_offline
    expect Web.visits_to(probe).size == 3 and Web.visits_to("http://up.example/next").is_empty()
    expect report_of("ann")
      == if is_offline {
        all_clear("ann")
      } else {
        only_broken("http://b.example/a", "couldn't be fetched (error 6)")
      }
  })
}

test "a host's own error needs no probe" with scenarios {
  Web.serve(probe, unreachable)
  input = page("ann", "", ["//b.example/a"])
  with_tool(() => {
    expect run_command("{usual} --probe {probe}", input: input) == CommandResult {}
    expect report_of("ann") == only_broken("http://b.example/a", "HTTP 404")
    expect Web.visits_to(probe).is_empty()
  })
}

test "without a probe, an error counts by itself" with scenarios {
  Web.serve("http://b.example/a", unreachable)
  with_tool(() => {
    expect run_command(usual, input: page("ann", "", ["//b.example/a"])) == CommandResult {}
    expect report_of("ann") == only_broken("http://b.example/a", "couldn't be fetched (error 6)")
  })
}

test "the probe's host gets the pause that it asks for, and a stop meanwhile blames no link"
    with scenarios {
  Web.serve(probe, too_many_requests(30m))
  Web.serve("http://b.example/a", unreachable)
  arguments = "{usual} --failures 2 --probe {probe}"
  with_tool(() => {
    process = start_command(arguments)
    process.type_text(page("ann", "", ["//b.example/a"]))
    wait(15m)  // The second error is waiting for the probe.
    stop(process, each(unix.SignalKind.term, :kill))
    expect report_of("ann") == all_clear("ann")

    expect run_command(arguments) == CommandResult {}
    [first, second] = Web.visits_to(probe) else panic("it's asked once in each run")
    expect pause_between(first, second) >= 30m and Web.visits_to("http://b.example/a").size == 3
    expect report_of("ann").contains("Broken (1)")
  })
}
