// What counts as a link, and the address that it's fetched at.
import server/scenarios { CommandResult, run_command }
import ../main { usual, with_tool }
import ./fake_web { FakeWeb, Web, bad_request, braced, escaped, html, redirect }
import ./lines { answer, dismiss, page, page_with, recheck }
import ./report_files { all_clear, listed_links, only_broken, report_of }

with Web = FakeWeb.new()

test "links, pictures, scripts and frames are resolved against the first base" with scenarios {
  for name in ["a", "b.png", "d"] { Web.serve("http://ann.example/v2/{name}", html("")) }
  source = `<a href='a'>x</a><base href='/v2/'><base href='/v3/'>`
    + `<img src='b.png' srcset='big.png 2x'><script src='c.js'></script><iframe src='d'></iframe>`
    + `<link rel='preconnect' href='http://fonts.example/'><!-- <a href='e'> -->`
  with_tool(() => {
    expect run_command(usual, input: page_with("ann", "", source) + recheck("ann", "all"))
      == CommandResult { stdout: answer("ann", "all", 3, 1, 0) }
    expect report_of("ann") == only_broken("http://ann.example/v2/c.js", "HTTP 404")
  })
}

test "two spellings of an international host are one link" with scenarios {
  input = page("ann", "", ["http://MÜNCHEN.example/a", "http://xn--mnchen-3ya.example:80/a"])
  with_tool(() => {
    expect run_command(usual, input: input + recheck("ann", "all"))
      == CommandResult { stdout: answer("ann", "all", 0, 1, 0) }
    expect report_of("ann") == only_broken("http://xn--mnchen-3ya.example/a", "HTTP 404")
  })
}

test "pages that differ only after # are one, and a drive or a bare host is another scheme"
    with scenarios {
  Web.serve("http://ann.example/map", html(""))
  input = page("ann", "#/menu", ["/gone"])
    + page("ann", "#/contact", ["/map", "localhost:3000/x", `C:\menu.pdf`])
  with_tool(() => {
    expect run_command(usual, input: input + recheck("ann", "all"))
      == CommandResult { stdout: answer("ann", "all", 1, 0, 0) }
    expect report_of("ann") == all_clear("ann")
  })
}

test "a misspelled scheme or a local file isn't a valid address" with scenarios {
  Web.serve("http://b.example/out", redirect(302, "htps://b.example/"))
  input = page("ann", "", [
    "htp://b.example/",
    "TTPS://b.example/",
    "file:///C:/menu.pdf",
    "ftp://b.example/",
    "sftp://b.example/",
    "mailto:ann@b.example",
    "http://b.example/out",
  ])
  with_tool(() => {
    expect run_command(usual, input: input) == CommandResult {}
    expect report_of("ann") == """
      Link report for ann

      Broken (1)
        http://b.example/out
          redirects to an invalid address
          on http://ann.example/

      Not valid addresses (3)
        TTPS://b.example/
          on http://ann.example/
        file:///C:/menu.pdf
          on http://ann.example/
        htp://b.example/
          on http://ann.example/

      """
  })
}

test "an anchor that gives a script a setting isn't looked for" with scenarios {
  Web.serve("http://b.example/v", html("<p id=here>"))
  Web.serve("http://b.example/in", redirect(302, "/v#_=_"))
  hrefs = ["v#t=30", "in", "v#here:~:text=a", "v#gone:~:text=a"].map(path => "//b.example/{path}")
  with_tool(() => {
    expect run_command(usual, input: page("ann", "", hrefs)) == CommandResult {}
    expect report_of("ann")
      == only_broken("http://b.example/v#gone:~:text=a", "the page has no anchor #gone:~:text=a")
  })
}

test "a template's markup and an empty src aren't links" with scenarios {
  for name in ["before", "after"] { Web.serve("http://ann.example/{name}", html("")) }
  source = `<a href='before'>x</a><img src=''><template><base href='/tp/'>`
    + `<template><img src='{{y}}'></template><a href='/tp/{{x}}'>x</a><a href='htp://x'>x</a>`
    + `</template><a href='after'>x</a>`
  with_tool(() => {
    expect run_command(usual, input: page_with("ann", "shop", source) + recheck("ann", "all"))
      == CommandResult { stdout: answer("ann", "all", 2, 0, 0) }
    expect report_of("ann") == all_clear("ann")
  })
}

test "a % that begins no escape is sent as it's written" with scenarios {
  for name in ["100%.html", "50%%20off.pdf"] { Web.serve("http://ann.example/{name}", bad_request) }
  for name in ["100%25.html", "50%25%20off.pdf"] {
    Web.serve("http://ann.example/{name}", html(""))
  }

  input = page("ann", "", ["/100%.html", "/100%25.html", "/50% off.pdf"]) + recheck("ann", "all")
  with_tool(() => {
    expect run_command(usual, input: input)
      == CommandResult { stdout: answer("ann", "all", 1, 2, 0) }
    expect listed_links("ann")
      == Set.of(["http://ann.example/100%.html", "http://ann.example/50%%20off.pdf"])
  })
}

test "braces in a path are escaped, in a link, a redirect or a dismissal" with scenarios {
  Web.serve(braced, bad_request)
  Web.serve(escaped, html(""))
  Web.serve("http://ann.example/a%5Eb%7Cc", html(""))
  Web.serve("http://ann.example/old", redirect(302, `/new/{x}/5%`))
  Web.serve("http://ann.example/new/%7Bx%7D/5%", html(""))
  input = page("ann", "", [braced, escaped, "/a^b|c", "/old"]) + recheck("ann", "all")
  with_tool(() => {
    expect run_command(usual, input: input)
      == CommandResult { stdout: answer("ann", "all", 3, 0, 0) }
    expect report_of("ann") == all_clear("ann")
    expect run_command(usual, input: dismiss("ann", braced) + recheck("ann", "all"))
      == CommandResult { stdout: answer("ann", "all", 2, 0, 0) }
    expect report_of("ann") == all_clear("ann")
  })
}

test "braces in a query aren't escaped, even if something else in the link is" with scenarios {
  (written, fetched) =
    (`http://ann.example/my list?t={a}|b`, `http://ann.example/my%20list?t={a}|b`)
  Web.serve(fetched, html("<p id=here>"))
  input = page("ann", "", ["{written}#here", "{fetched}#gone"]) + recheck("ann", written)
  with_tool(() => {
    expect run_command(usual, input: input)
      == CommandResult { stdout: answer("ann", written, 1, 1, 0) }
    expect listed_links("ann") == Set.of(["{fetched}#gone"])
  })
}
