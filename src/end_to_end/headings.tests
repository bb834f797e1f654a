// Which heading a link that keeps failing goes under.
import server/scenarios { CommandResult, run_command, start_command, wait }
import ../main { stop, usual, with_tool }
import ./fake_web { FakeWeb, Web, denied, forbidden, redirect, server_error, too_many_requests }
import ./lines { page }
import ./report_files { only_listed, report_of }

with Web = FakeWeb.new()

test "a host that turns robots away is for a person to check" with scenarios {
  Web.serve("http://b.example/guarded", forbidden)
  Web.serve("http://b.example/profile", denied)
  input = page("ann", "", ["//b.example/guarded", "//b.example/profile", "//a b", "/gone"])
  with_tool(() => {
    expect run_command(usual, input: input) == CommandResult {}
    expect report_of("ann") == """
      Link report for ann

      Broken (1)
        http://ann.example/gone
          HTTP 404
          on http://ann.example/

      Not valid addresses (1)
        //a b
          on http://ann.example/

      Check by hand (2)
        http://b.example/guarded
          HTTP 403
          on http://ann.example/
        http://b.example/profile
          HTTP 999
          on http://ann.example/

      """
  })
}

test "a redirect that sets a cookie and comes back is for a person to check" with scenarios {
  Web.serve("http://b.example/gate", redirect(302, "/stamp"))
  Web.serve("http://b.example/stamp", "HTTP/1.1 302 Found\nset-cookie: seen=1\nLocation: /gate\n\n")
  Web.serve("http://b.example/loop", redirect(302, "/loop"))
  input = page("ann", "", ["//b.example/gate", "//b.example/loop"])
  with_tool(() => {
    expect run_command(usual, input: input) == CommandResult {}
    expect report_of("ann") == """
      Link report for ann

      Broken (1)
        http://b.example/loop
          redirects in a loop
          on http://ann.example/

      Check by hand (1)
        http://b.example/gate
          redirects in a loop, and sets a cookie
          on http://ann.example/

      """
  })
}

// A chain of redirects leads to an error, or back to one of its own hops.
type ChainEnd = error(ErrorStatus) | back_to(hop: u8)

type ErrorStatus = Int where 402 <= it <= 999 and it is not 407 | 429 | 511
type Cookies = List<Bool> where 1 <= it.size <= 5  // whether each hop sets one

test "a failure's heading depends on whether a visitor would meet it too" (
  cookies: Cookies,
  end: ChainEnd,
) with scenarios {
  for hop, sets_cookie in cookies {
    (status, next) = match end {
      :error(status) if hop == cookies.size - 1 => (status, 0)
      :back_to(earlier) if hop == cookies.size - 1 => (302, Int(earlier) % cookies.size)
      else => (302, hop + 1)
    }

    header = if sets_cookie { "Set-Cookie: seen=1\n" } else { "" }
    Web.serve("http://b.example/{hop}", "HTTP/1.1 {status}\n{header}Location: /{next}\n\n")
  }

  (heading, detail) = match end {
    :error(status) if status is 403 | 999 => ("Check by hand", "HTTP {status}")
    :error(status) => ("Broken", "HTTP {status}")
    :back_to(_) if cookies.has(true) => ("Check by hand", "redirects in a loop, and sets a cookie")
    :back_to(_) => ("Broken", "redirects in a loop")
  }

  with_tool(() => {
    _ = run_command("{usual} --failures 1", input: page("ann", "", ["//b.example/0"]))
    expect report_of("ann") == only_listed(heading, "http://b.example/0", detail)
  })
}

test "a link that always answers 429 is for a person to check" with scenarios {
  Web.serve("http://b.example/busy", too_many_requests(0s))
  with_tool(() => {
    expect run_command(usual, input: page("ann", "", ["//b.example/busy"])) == CommandResult {}
    expect Web.visits_to("http://b.example/busy").size == 3
    expect report_of("ann") == only_listed("Check by hand", "http://b.example/busy", "HTTP 429")
  })
}

table Response | text: Str {
  success      | "HTTP/1.1 200\n\n"
  failure      | server_error
  too_many     | "HTTP/1.1 429\nRetry-After: 0\n\n"
  own_trouble  | "HTTP/1.1 511\n\n"
}

// The same response comes up to three times, and then the worker may be stopped and started again.
data Spell { response: Response, length: SpellLength, stop: Stop? }

type SpellLength = Int where 1 <= it <= 3
type Stop = term | kill
type Spells = List<Spell> where it.size <= 5

test "three 429s get a link listed, until its next success or failure" (spells: Spells)
    with scenarios {
  address = "http://ann.example/busy"
  arguments = "{usual} --failures 2 --retry 80s --recheck 80s"
  with_tool(() => {
    var process = start_command(arguments), failures = 0, refusals = 0, was_killed = false
    process.type_text(page("ann", "", ["/busy"]))
    for spell in spells {
      Web.serve(address, spell.response.text)
      for _ in 0..spell.length {
        done = Web.visits_to(address).size
        while Web.visits_to(address).size == done { wait(2s) }
        wait(3.5s)  // The request takes a second, and a crash may lose the two after that.
        (failures, refusals) = match spell.response {
          :success => (0, 0)
          :failure => (failures + 1, 0)
          :too_many => (failures, refusals + 1)
          :own_trouble => (failures, refusals)
        }

        // A kill may lose a check that adds to a count, but never one that clears it.
        report = report_of("ann")
        is_listed = report.contains("Check by hand (1)\n  {address}\n    HTTP 429\n")
        expect refusals >= 3 or not is_listed
        if not was_killed {
          expect is_listed == (refusals >= 3 and failures < 2)
          expect report.contains("Broken") == (failures >= 2)
        }
      }

      if spell.stop is some(how) {
        was_killed = was_killed or how is :kill
        stop(process, if how is :kill { :kill } else { :term })
        process = start_command(arguments)
      }
    }
  })
}
