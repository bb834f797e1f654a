import ./documents

fn link(address: Str) -> Link { Link { address } }

fn site_of(pages: [(Str, Str)]) -> Site {
  var site = Site {}
  for (address, html) in pages { site.pages[address] = documents.read_page(address, html) }
  site
}

fn findings() -> Map<Link, Finding> {
  var all = Map<Link, Finding>()
  all[link("https://x.example/gone")] = :broken(:status(404))
  all[link("https://x.example/circle")] = :broken(:redirect_loop)
  all[link("https://x.example/old")] = :moved(link("https://x.example/new"))
  all[link("https://x.example/of-another-client")] = :broken(:timed_out)
  all
}

test "a report lists each link once, with its pages, in order" {
  site = site_of([
    ("https://a.example/b", `<base href=//x.example><a href=gone><a href=old><a href=fine>`),
    ("https://a.example/a", `<base href=//x.example><a href=gone><a href=circle><a href="//a b">`),
  ])
  expect report("acme", site, findings()) == """
    Link report for acme

    Broken (2)
      https://x.example/circle
        redirects in a loop
        on https://a.example/a
      https://x.example/gone
        HTTP 404
        on https://a.example/a
        on https://a.example/b

    Moved permanently (1)
      https://x.example/old
        now at https://x.example/new
        on https://a.example/b

    Not valid addresses (1)
      //a b
        on https://a.example/a

    """
}

test "a dismissed link is left out, whatever its heading" {
  dismissed = Link { address: "https://x.example/doc", anchor: "install" }
  var found = findings()
  found[dismissed] = each<Finding>(
    :broken(:timed_out),
    :moved(link("http://y/")),
    :doubtful(:status(999)),
    :throttled,
  )
  found[Link { ..dismissed, anchor: "usage" }] = :broken(:missing_anchor("usage"))
  site = site_of([
    ("https://a.example/a", `<base href=//x.example><a href=doc#install><a href=doc#usage>`),
    ("https://a.example/b", `<base href=//x.example><a href=doc#install>`),
  ])
  expect report("acme", Site { ..site, dismissed: Set.of([dismissed]) }, found) == """
    Link report for acme

    Broken (1)
      https://x.example/doc#usage
        the page has no anchor #usage
        on https://a.example/a

    """
}

test explain {
  :status(410)           => "HTTP 410"
  :fetch_failed(6)       => "couldn't be fetched (error 6)"
  :timed_out             => "took too long to answer"
  :missing_anchor("tax") => "the page has no anchor #tax"
  :bad_redirect          => "redirects to an invalid address"
  :redirect_loop         => "redirects in a loop"
  :too_many_redirects    => "redirects too many times"
  :cookie_loop           => "redirects in a loop, and sets a cookie"
}

test "a client with nothing wrong is told so" {
  expect report("acme", Site {}, findings()) == "Link report for acme\n\nNothing to fix so far.\n"
}

test "a page can't add lines to a report" {
  site = site_of([("https://a.example/", "<a href='//a b\nBroken (9)'>")])
  expect report("acme", site, Map()).lines().size == 5
}
