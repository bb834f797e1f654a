// What a check makes of statuses, redirects and bodies.
import server/scenarios { CommandResult, run_command }
import ../main { usual, with_tool }
import ./fake_web { FakeWeb, Web, html, redirect }
import ./lines { answer, page, recheck }
import ./report_files { listed_links, only_broken, report_of }

with Web = FakeWeb.new()

test "twenty redirects are followed, a loop is noticed, and a move ends where a detour begins"
    with scenarios {
  for hop in 0..=20 {
    Web.serve("http://b.example/{hop}", redirect(302, "/{hop + 1}"))
  }

  Web.serve("http://b.example/ping", redirect(302, "/pong"))
  Web.serve("http://b.example/pong", redirect(302, "/ping"))
  Web.serve("http://b.example/old", redirect(308, "/new"))
  Web.serve("http://b.example/new", redirect(307, "/today"))
  for name in ["21", "today"] { Web.serve("http://b.example/{name}", html("")) }
  hrefs = ["0", "1", "ping", "old"].map(name => "http://b.example/{name}")
  with_tool(() => {
    expect run_command(usual, input: page("ann", "", hrefs) + recheck("ann", "all"))
      == CommandResult { stdout: answer("ann", "all", 2, 2, 0) }
    expect report_of("ann") == """
      Link report for ann

      Broken (2)
        http://b.example/0
          redirects too many times
          on http://ann.example/
        http://b.example/ping
          redirects in a loop
          on http://ann.example/

      Moved permanently (1)
        http://b.example/old
          now at http://b.example/new
          on http://ann.example/

      """
  })
}

test "a sign-in page, a PDF and a redirect to mail work, but a 304 and a bare 301 don't"
    with scenarios {
  Web.serve("http://b.example/members", "HTTP/1.1 401\n\n")
  Web.serve("http://b.example/menu.pdf", "HTTP/1.1 200\nContent-Type: application/pdf\n\n%PDF")
  Web.serve("http://b.example/mail", redirect(302, "mailto:ann@b.example"))
  Web.serve("http://b.example/cached", "HTTP/1.1 304\n\n")
  Web.serve("http://b.example/nowhere", "HTTP/1.1 301\n\n")
  Web.serve("http://b.example/portal", "HTTP/1.1 511\n\n")
  names = ["members#in", "menu.pdf#soup", "mail", "cached", "nowhere", "portal"]
  input = page("ann", "", names.map(name => "http://b.example/{name}")) + recheck("ann", "all")
  with_tool(() => {
    result = run_command(usual, input: input)
    expect result.exit_code == 0 and result.stdout == answer("ann", "all", 3, 2, 1)
    expect listed_links("ann") == Set.of(["http://b.example/cached", "http://b.example/nowhere"])
  })
}

test "an anchor is missing only from a page that was read to its end" with scenarios {
  Web.serve("http://b.example/long", html("<p>" + "words ".repeat(60)))
  Web.serve("http://b.example/short", html("<p>words"))
  input = page("ann", "", ["//b.example/long#tax", "//b.example/short#tax"]) + recheck("ann", "all")
  with_tool(() => {
    expect run_command("{usual} --read-limit 200", input: input)
      == CommandResult { stdout: answer("ann", "all", 1, 1, 0) }
    expect report_of("ann")
      == only_broken("http://b.example/short#tax", "the page has no anchor #tax")
  })
}
