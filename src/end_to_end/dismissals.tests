// Dismissing a link, and restoring it.
import unix
import server/scenarios { CommandResult, run_command, start_command, wait }
import ../main { stop, usual, with_tool }
import ./fake_web { FakeWeb, Web, denied, html, not_found, profile, redirect, server_error }
import ./lines { Line, answer, deletion, dismiss, page, recheck, restore }
import ./report_files { all_clear, listed_links, only_broken, report_of }

with Web = FakeWeb.new()

test "a dismissal names just one link, and lasts until it's restored" with scenarios {
  (readme, moved, short) =
    ("http://code.example/readme", "http://b.example/old", "http://b.example/short")
  Web.serve(profile, denied)
  Web.serve(readme, html("<h2 id=user-content-install>Install</h2>"))
  Web.serve(moved, redirect(301, "/new"))
  Web.serve("http://b.example/new", html("hello"))
  Web.serve(short, redirect(302, profile))
  home = page("ann", "", [
    profile,
    "http://code.example/readme#install",
    "http://code.example/readme#usage",
    moved,
    "http://b.example/new",
    short,
  ])
  others = Set.of<Text>(["{readme}#usage", moved, short])
  with_tool(() => {
    expect run_command(usual, input: home) == CommandResult {}

    var input = dismiss("ann", "HTTP://Social.Example:80/x/../ann")
      + dismiss("ann", "{readme}#install")
      + dismiss("ann", profile)
      + recheck("ann", "listed")
    expect run_command(usual, input: input)
      == CommandResult { stdout: answer("ann", "listed", 1, 2, 0) }
    expect listed_links("ann") == others

    input = deletion("ann", "") + home + recheck("ann", "all")
    expect run_command(usual, input: input)
      == CommandResult { stdout: answer("ann", "all", 2, 2, 0) }
    expect listed_links("ann") == others

    input = restore("ann", profile)
      + restore("ann", "http://b.example/new")
      + restore("ann", readme)
      + recheck("ann", "all")
    expect run_command(usual, input: input)
      == CommandResult { stdout: answer("ann", "all", 2, 3, 0) }
    expect listed_links("ann") == others.union(Set.of([profile]))

    dismissing = `{"client":"ann","dismiss":"http://social.example/ann",`
    input = dismiss("ann", "/old")
      + dismiss("ann", "http://b.example/olde")
      + dismiss("zed", moved)
      + restore("zed", profile)
      + [
        `"recheck":"all"}`,
        `"restore":"http://code.example/readme#install"}`,
        `"page":"http://ann.example/","deleted":true}`,
      ]
        .map(rest => "{dismissing}{rest}\n")
        .join("")
      + recheck("ann", "listed")
    result = run_command(usual, input: input)
    expect result.exit_code == 1 and result.stdout == answer("ann", "listed", 1, 3, 0)
    for number in 1..=7 { expect result.stderr.contains("skipped line {number}: ") }
    expect listed_links("ann") == others.union(Set.of([profile]))
  })
}

test "only a link on the client's own pages can be dismissed, but any can be restored"
    with scenarios {
  Web.serve(profile, denied)
  input = page("ann", "", [profile])
    + page("bob", "", [])
    + dismiss("bob", profile)
    + dismiss("ann", "{profile}#bio")
    + dismiss("zed", profile)
    + restore("zed", profile)
    + dismiss("ann", profile)
    + deletion("ann", "")
    + dismiss("ann", profile)
    + restore("ann", profile).repeat(2)
    + page("ann", "", [profile])
    + page("bob", "", [profile])
  with_tool(() => {
    expect run_command(usual, input: input) == CommandResult {
      exit_code: 1,
      stderr: """
        skipped line 3: "http://social.example/ann" is on none of that client's pages
        skipped line 4: "http://social.example/ann#bio" is on none of that client's pages
        skipped line 5: "zed" has never sent a page
        skipped line 6: "zed" has never sent a page
        skipped line 9: "http://social.example/ann" is on none of that client's pages

        """,
    }

    expect report_of(each("ann", "bob")).contains(profile) and report_of("zed") == "no report"
  })
}

test "a dismissal and a restore reach just that client's report, as promptly as an edit"
    with scenarios {
  Web.serve(profile, denied)
  with_tool(() => {
    process = start_command(usual)
    process.type_text(page("ann", "a", [profile]) + page("ann", "b", [profile]))
    process.type_text(page("bob", "", [profile]))
    wait(1h)
    (anns, bobs) = (report_of("ann"), report_of("bob"))
    expect anns.contains("Check by hand (1)") and bobs.contains("Check by hand (1)")

    process.type_text(dismiss("ann", profile).repeat(2))
    wait(2.1s)
    expect report_of("ann") == all_clear("ann") and report_of("bob") == bobs
    process.type_text(restore("ann", profile))
    wait(2.1s)
    expect report_of("ann") == anns
    process.close_input()
    expect process.wait_for_exit(1s) == 0 and process.stdout() == ""
  })
}

test "a dismissed link needs no fetch command, even if it's due, changed and rechecked"
    with scenarios {
  Web.serve(profile, denied)
  with_tool(() => {
    expect run_command(usual, input: page("ann", "", [profile])) == CommandResult {}
    expect run_command(usual, input: dismiss("ann", profile)) == CommandResult {}
    expect report_of("ann") == all_clear("ann")

    Exec.only_scripts = true
    input = Line { client: "ann", page: profile, html: "" }.text() + recheck("ann", "all")
    expect run_command("{usual} --recheck 1ms", input: input)
      == CommandResult { stdout: answer("ann", "all", 0, 0, 0) }
    expect report_of("ann") == all_clear("ann")
  })
}

test "a check that began before a dismissed link's page was deleted doesn't vouch for it"
    with scenarios {
  team = "http://ann.example/team"
  (client, line) = each(("bob", page("bob", "", [team])), ("ann", restore("ann", team)))
  is_killed = each(false, true)
  Web.serve(team, html(""))
  with_tool(() => {
    process = start_command(usual)
    process.type_text(page("ann", "", [team]))
    wait(2.5s)  // The request is sent after two seconds, and takes one.
    process.type_text(dismiss("ann", team) + deletion("ann", "team") + line)
    wait(1s)
    Web.serve(team, not_found)
    if is_killed {
      wait(1.2s)  // The lines are on disk, and the host's gap isn't over.
      stop(process, :kill)
      _ = start_command(usual)
    }

    wait(21m)
    expect listed_links(client).keys() == [team] and Web.visits_to(team).size == 1 + 3
  })
}

test "a dismissal outlasts a stop, and the link's leaving the pages" with scenarios {
  (signal, delay) = each<(unix.SignalKind, Duration)>((:term, 100ms), (:kill, 2.1s))
  Web.serve(profile, denied)
  with_tool(() => {
    _ = run_command(usual, input: page("ann", "", [profile]) + page("bob", "", [profile]))
    process = start_command(usual)
    process.type_text(dismiss("ann", profile))
    wait(delay)
    stop(process, signal)

    for line in [deletion("ann", ""), page("ann", "new", [profile])] {
      expect run_command(usual, input: line) == CommandResult {}
      expect report_of("ann") == all_clear("ann")
    }
  })
}

test "whatever fails, a link that a dismissal has taken off the report stays off" with scenarios {
  Web.serve(profile, denied)
  arguments = "{usual} --failures 1"
  with_tool(() => {
    _ = run_command(arguments, input: page("ann", "", [profile]))
    dismissed = simulate(() => run_command(arguments, input: dismiss("ann", profile)))
    was_off = report_of("ann") == all_clear("ann")

    expect run_command(arguments) == CommandResult {}
    if dismissed.exit_code == 0 or was_off { expect report_of("ann") == all_clear("ann") }
  })
}

test "a kill doesn't lose a restored link's check" with scenarios {
  arguments = "{usual} --retry 40s"
  (linking, restoring) = (page("ann", "", [profile]), restore("ann", profile))
  lines = each(restoring, page("ann", "", []) + restoring + linking)
  delay = each(2.1s, 6s)
  Web.serve(profile, html(""))
  with_tool(() => {
    process = start_command(arguments)
    process.type_text(linking)
    wait(2m)  // The check that worked is on disk.
    process.type_text(dismiss("ann", profile))
    wait(3s)
    Web.serve(profile, not_found)
    wait(3s)
    process.type_text(lines)
    wait(delay)
    stop(process, :kill)

    expect run_command(arguments) == CommandResult {}
    expect report_of("ann") == only_broken(profile, "HTTP 404")
  })
}

test "a kill doesn't join up the failures on either side of a fresh start and a success"
    with scenarios {
  address = "http://ann.example/flaky"
  linking = page("ann", "", [address])
  (leave, come_back) =
    each((dismiss("ann", address), restore("ann", address)), (page("ann", "", []), linking))
  with_tool(() => {
    process = start_command(usual)
    process.type_text(linking)
    wait(15m)
    process.type_text(leave)
    wait(10m)  // The link is forgotten when its retry falls due.
    Web.serve(address, html(""))
    process.type_text(come_back)
    wait(10s)
    expect Web.visits_to(address).size == 3
    stop(process, :kill)

    Web.serve(address, server_error)
    _ = start_command(usual)
    wait(1m)
    expect report_of("ann") == all_clear("ann")
  })
}
