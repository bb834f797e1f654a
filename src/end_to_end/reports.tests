// What each client's report lists, and when.
import io
import server/scenarios { CommandResult, run_command, start_command, wait }
import ../main { stop, usual, with_tool }
import ./fake_web { FakeWeb, Web, html, redirect, up_or_down }
import ./lines { deletion, dismiss, page, restore }
import ./report_files { all_clear, listed_mentions, report_of }

with Web = FakeWeb.new()

test "clients share their checks, and each gets its own report" with scenarios {
  Web.serve("http://x.example/old", redirect(301, "//y.example/new"))
  Web.serve("http://y.example/new", html(""))
  Web.serve("http://y.example/ping", redirect(302, "//x.example/pong"))
  Web.serve("http://x.example/pong", redirect(302, "//y.example/ping"))
  Web.serve("http://bob.example/faq", html("<h2 id=fees>"))
  input = page("ann", "", ["//x.example/old", "//x.example/gone"])
    + page("bob", "a/b", ["//X.example:80/old", "../faq#fees", "/faq#tax", "//y.example/ping"])
  with_tool(() => {
    expect run_command(usual, input: input) == CommandResult {}
    expect report_of("ann") == """
      Link report for ann

      Broken (1)
        http://x.example/gone
          HTTP 404
          on http://ann.example/

      Moved permanently (1)
        http://x.example/old
          now at http://y.example/new
          on http://ann.example/

      """
    expect report_of("bob") == """
      Link report for bob

      Broken (2)
        http://bob.example/faq#tax
          the page has no anchor #tax
          on http://bob.example/a/b
        http://y.example/ping
          redirects in a loop
          on http://bob.example/a/b

      Moved permanently (1)
        http://x.example/old
          now at http://y.example/new
          on http://bob.example/a/b

      """
    expect Web.visits_to("http://x.example/old").size == 1
    expect Web.visits_to("http://x.example/gone").size == 3
  })
}

test "a running report waits for confirmation, and follows the edits" with scenarios {
  with_tool(() => {
    process = start_command(usual)
    process.type_text(page("ann", "a", ["/gone"]) + page("ann", "b", ["/gone", "/flaky"]))
    wait(15m)
    expect report_of("ann") == all_clear("ann")
    Web.serve("http://ann.example/flaky", html(""))
    wait(6m)
    expect report_of("ann").contains("Broken (1)") and report_of("ann").count("    on ") == 2

    process.type_text(page("ann", "a", []))
    wait(3s)
    expect report_of("ann").ends_with("HTTP 404\n    on http://ann.example/b\n")
    process.type_text(deletion("ann", "b"))
    wait(3s)
    expect report_of("ann") == all_clear("ann")
    process.close_input()
    expect process.wait_for_exit(1s) == 0
  })
}

test "a steady stream of edits doesn't put off the reports" with scenarios {
  with_tool(() => {
    process = start_command("{usual} --failures 1")
    process.type_text(page("ann", "", ["/gone"]))
    wait(10s)
    expect report_of("ann").contains("Broken (1)")

    process.type_text(page("ann", "", []))
    for number in 0..6 {
      wait(500ms)
      process.type_text(page("bob", "{number}", []))
    }

    expect report_of("ann") == all_clear("ann")
  })
}

test "a report is rewritten only when its text changes" with scenarios {
  with_tool(() => {
    _ = run_command(usual, input: page("ann", "", ["/gone"]))
    written_at = io.stat("work/reports/ann.txt")?.modified else panic("there's a report")
    wait(25h)
    expect run_command(usual, input: page("ann", "", ["/gone"])) == CommandResult {}
    expect io.stat("work/reports/ann.txt")?.modified == written_at
  })
}

type Owner = ann | bob
type PageName = home | news
type Target = good | gone | moved | flaky

type Step =
  | publish(Owner, PageName, List<Target>)
  | delete(Owner, PageName)
  | dismiss(Owner, Target)
  | restore(Owner, Target)
  | set_flaky(is_up: Bool)
  | pass_time
  | restart(is_killed: Bool)

type Steps = List<Step> where it.size <= 12

fn mentions_of(
  targets: [Target],
  owner: Owner,
  pages: Map<(Owner, PageName), List<Target>>,
  dismissed: Set<(Owner, Target)>,
) -> Set<(Text, Text)> {
  var mentions = Set<(Text, Text)>()
  for name in PageName.all {
    for target in targets {
      if dismissed.has((owner, target)) { continue }
      if pages.get((owner, name)) is some(linked) and linked.has(target) {
        mentions.add(("http://x.example/{target.name}", "http://{owner.name}.example/{name.name}"))
      }
    }
  }

  mentions
}

test "reports never list a removed or dismissed link, and come to list every bad one" (steps: Steps)
    with scenarios {
  Web.serve("http://x.example/good", html(""))
  Web.serve("http://x.example/moved", redirect(301, "good"))
  arguments = "{usual} --failures 2 --retry 30s --recheck 2m"
  with_tool(() => {
    var process = start_command(arguments), is_flaky_up = false
    var pages = Map<(Owner, PageName), List<Target>>(), dismissed = Set<(Owner, Target)>()
    for step in steps {
      match step {
        :publish(owner, name, linked) => {
          pages[(owner, name)] = linked
          hrefs = linked.map(target => "//x.example/{target.name}")
          process.type_text(page(owner.name, name.name, hrefs))
        }
        :delete(owner, name) => {
          pages.swap_remove((owner, name))
          process.type_text(deletion(owner.name, name.name))
        }
        :dismiss(owner, target) => {
          if pages.any((key, linked) => key.0 == owner and linked.has(target)) {
            dismissed.add((owner, target))
          }

          process.type_text(dismiss(owner.name, "http://x.example/{target.name}"))
        }
        :restore(owner, target) => {
          dismissed.swap_remove((owner, target))
          process.type_text(restore(owner.name, "http://x.example/{target.name}"))
        }
        :set_flaky(is_up) => {
          is_flaky_up = is_up
          Web.serve("http://x.example/flaky", up_or_down(is_up))
        }
        :pass_time => wait(1m)
        :restart(is_killed) => {
          stop(process, if is_killed { :kill } else { :term })
          process = start_command(arguments)
        }
      }

      wait(2.5s)
      for owner in Owner.all {
        expect mentions_of([:gone, :moved, :flaky], owner, pages, dismissed)
          .has_all(listed_mentions(owner.name))
      }
    }

    wait(4m)
    bad: List<Target> = if is_flaky_up { [:gone, :moved] } else { [:gone, :moved, :flaky] }
    for owner in Owner.all {
      expect listed_mentions(owner.name) == mentions_of(bad, owner, pages, dismissed)
    }
  })
}
