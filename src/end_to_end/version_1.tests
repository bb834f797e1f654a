// Carrying on from the folders that earlier builds wrote.
import codec
import server/scenarios { CommandResult, move_clock, run_command, wait, write_file }
import ../main { usual, with_tool }
import ./fake_web { FakeWeb, Web, braced, escaped, html, redirect }
import ./lines { deletion, dismiss, page, restore }
import ./report_files { listed_links, listed_mentions, only_listed, report_of }

with Web = FakeWeb.new()

// The files that an earlier build wrote for Ann, in base64.
data SavedFolder { saved_at: Moment, checks: Text, pages: Text }

// It also sets the clock, so that no time has passed since the save.
fn SavedFolder.put_in_place(self) {
  write_file("work/checks", codec.from_base64(@checks) else panic("it's base64"))
  write_file("work/pages/ann", codec.from_base64(@pages) else panic("it's base64"))
  move_clock(@saved_at - Clock.now())
}

// A build from before anchors and redirects were kept wrote this. Ann's home page links to /faq
// and /help, which both worked, and her /faq is empty.
const folder_without_anchors = SavedFolder {
  saved_at: Moment.from_ms(1_799_328_853_000),
  checks: """
    nDcOqoNLAE6F2MkeOlUQ5XpkBoIrC8OnZII5BVmIVmh0dHA6Ly9hbm4uZXhhbXBsZS9mYXFAhhMA5WFTZb6HE8i/9OAe
    SzkQ5XpkBuAAAECCOQVZiFdodHRwOi8vYW5uLmV4YW1wbGUvaGVscECGEwDlYVNlvocTyL/04B64UBDlemQG4AAAQGAe
    OlUQ5XpkBg==
    """,
  pages: """
    Ae9Q/YEvPmRTaHR0cDovL2Fubi5leGFtcGxlL4Ikc1C3YoI5BVmIVmh0dHA6Ly9hbm4uZXhhbXBsZS9mYXFAgjkFWYhX
    aHR0cDovL2Fubi5leGFtcGxlL2hlbHBAYFZodHRwOi8vYW5uLmV4YW1wbGUvZmFxgiRzULdgYA==
    """,
}

// The last build from before dismissals wrote this. Ann's home page links to b.example's /a and
// /b, which have each failed once with HTTP 999.
const folder_without_dismissals = SavedFolder {
  saved_at: Moment.from_ms(1_799_331_322_000),
  checks: """
    LNCYE4NLAE6F2Mkeds8+eHtkBoMrC8Ons/xkgjkFWYhSaHR0cDovL2IuZXhhbXBsZS9hQIcTAOVhU2W+hyWfE8i/9MGk
    zRnnAx4lqT54e2QG4ABgAOsBJak+eHtkBgCCOQVZiFJodHRwOi8vYi5leGFtcGxlL2JAhxMA5WFTZb6HJZ8TyL/0waTN
    GecDHqS4Pnh7ZAbgAGAA6wGkuD54e2QGAGBgHnXPPnh7ZAY=
    """,
  pages: """
    VcHRz4EvPmJTaHR0cDovL2Fubi5leGFtcGxlL4MTFCRzULdgYoI5BVmIUmh0dHA6Ly9iLmV4YW1wbGUvYUCCOQVZiFJo
    dHRwOi8vYi5leGFtcGxlL2JAYA==
    """,
}

// The last build that sent raw braces wrote this. Ann's /{a} links to /docs/{1A2B}.pdf, which she
// has dismissed, to /a|b and to /old, which redirects to /{x}. Those got HTTP 400. Both that page
// and her /5% link to /gone, which got 404.
const folder_with_raw_braces = SavedFolder {
  saved_at: Moment.from_ms(1_799_338_303_000),
  checks: """
    0eR1KYNLAE6F2MkeRCVVGH1kBoMrC8Ons/xogjkFWYhYImh0dHA6Ly9hbm4uZXhhbXBsZS9kb2NzL3sxQTJCfS5wZGZA
    hxMA5WFTZb6HJZ8TyL/0waTNGZABHrjPVBh9ZAbgAGAA6wG4z1QYfWQGAII5BVmIVmh0dHA6Ly9hbm4uZXhhbXBsZS9h
    fGJAhxMA5WFTZb6HJZ8TyL/0waTNGZABHj/YVBh9ZAbgAGAA6wE/2FQYfWQGAII5BVmIVmh0dHA6Ly9hbm4uZXhhbXBs
    ZS9vbGRAhxMA5WFTZb6HJZ8TyL/0waTNGZABHk3xVBh9ZAbgAGFWaHR0cDovL2Fubi5leGFtcGxlL3t4fQDrAU3xVBh9
    ZAYAgjkFWYhXaHR0cDovL2Fubi5leGFtcGxlL2dvbmVAhxMA5WFTZb6HJZ8TyL/0waTNGZQBHtfoVBh9ZAbgAGAA6wHX
    6FQYfWQGAGBgHkMlVRh9ZAY=
    """,
  pages: """
    s+LT2IIvPvxlZFZodHRwOi8vYW5uLmV4YW1wbGUve2F9gxMUJHNQt2BkgjkFWYhYImh0dHA6Ly9hbm4uZXhhbXBsZS9k
    b2NzL3sxQTJCfS5wZGZAgjkFWYhWaHR0cDovL2Fubi5leGFtcGxlL2F8YkCCOQVZiFZodHRwOi8vYW5uLmV4YW1wbGUv
    b2xkQII5BVmIV2h0dHA6Ly9hbm4uZXhhbXBsZS9nb25lQGBXaHR0cDovL2Fubi5leGFtcGxlLzUlMjWDExQkc1C3YGGC
    OQVZiFdodHRwOi8vYW5uLmV4YW1wbGUvZ29uZUBgYYI5BVmIWCJodHRwOi8vYW5uLmV4YW1wbGUvZG9jcy97MUEyQn0u
    cGRmQA==
    """,
}

// The first build of version 2 made this from the folder above, when Ann deleted her /{a}.
const upgraded_folder = SavedFolder {
  saved_at: Moment.from_ms(1_799_342_194_000),
  checks: """
    tEJHYINLAE6F2MkeB6VVAH5kBoQAACsLw6ez/AJkgjkFWYhXaHR0cDovL2Fubi5leGFtcGxlL2dvbmVAhxMA5WFTZb6H
    JZ8TyL/0waTNGZQBHtfoVBh9ZAbgAGAA6wHX6FQYfWQGAII5BVmIVmh0dHA6Ly9hbm4uZXhhbXBsZS9vbGRAhxMA5WFT
    Zb6HJZ8TyL/04ODgAGAAQGBgHgWlVQB+ZAY=
    """,
  pages: """
    +P10MoMAAC8+/GUCYldodHRwOi8vYW5uLmV4YW1wbGUvNSUyNYQTFFZNJHNQt2ABYYI5BVmIV2h0dHA6Ly9hbm4uZXhh
    bXBsZS9nb25lQGBhgjkFWYhYJmh0dHA6Ly9hbm4uZXhhbXBsZS9kb2NzLyU3QjFBMkIlN0QucGRmQA==
    """,
}

test "in a folder without anchors, a page's next version is a change, and redirects are learned"
    with scenarios {
  (faq, help) = ("http://ann.example/faq", "http://ann.example/help")
  Web.serve(faq, html(""))
  Web.serve(help, redirect(302, "/faq"))
  with_tool(() => {
    folder_without_anchors.put_in_place()
    for _ in 0..2 {
      expect run_command(usual, input: page("ann", "faq", [])) == CommandResult {}
      expect Web.visits_to(faq).size == 1 and Web.visits_to(help).is_empty()
    }

    wait(24h)
    _ = run_command(usual)
    _ = run_command(usual, input: deletion("ann", "faq"))
    expect Web.visits_to(help).size == 2
  })
}

test "a folder from before dismissals opens with its findings, and takes one" with scenarios {
  with_tool(() => {
    folder_without_dismissals.put_in_place()
    input = dismiss("ann", "http://b.example/a")
    expect run_command("{usual} --failures 1", input: input) == CommandResult {}
    expect report_of("ann") == only_listed("Check by hand", "http://b.example/b", "HTTP 999")
  })
}

test "a folder with raw braces keeps its dismissals and pages, and loses its false alarms"
    with scenarios {
  arguments = "{usual} --failures 1"
  for name in ["a%7Cb", "%7Bx%7D"] { Web.serve("http://ann.example/{name}", html("")) }
  Web.serve("http://ann.example/old", redirect(302, `/{x}`))
  with_tool(() => {
    folder_with_raw_braces.put_in_place()
    expect run_command(arguments) == CommandResult {}
    expect listed_links("ann") == Set.of(["http://ann.example/gone"])
    expect Web.visits_to("http://ann.example/a%7Cb").size == 1
    expect Web.visits_to("http://ann.example/gone").is_empty()

    expect run_command(arguments, input: page("ann", `{a}`, [braced])) == CommandResult {}
    expect listed_mentions("ann")
      == Set.of([("http://ann.example/gone", "http://ann.example/5%25")])
    expect Web.visits_to(braced).is_empty() and Web.visits_to(escaped).is_empty()

    expect run_command(arguments, input: restore("ann", braced)) == CommandResult {}
    expect listed_mentions("ann").has((copy escaped, "http://ann.example/%7Ba%7D"))
  })
}

test "a page that was saved with needless escapes is replaced when it's next sent" with scenarios {
  (exact, needless) = ("http://ann.example/5%", "http://ann.example/5%25")
  (line, expected) = each<(Text, Set<(Text, Text)>)>(
    (deletion("ann", "5%"), Set()),
    (page("ann", "5%", ["/gone"]), Set.of([("http://ann.example/gone", copy exact)])),
  )
  folder = each(folder_with_raw_braces, upgraded_folder)
  arguments = "{usual} --failures 1"
  with_tool(() => {
    folder.put_in_place()
    expect run_command(arguments, input: deletion("ann", `{a}`)) == CommandResult {}
    expect run_command(arguments, input: line) == CommandResult {}
    expect listed_mentions("ann") == expected

    // From then on, those are two pages.
    expect run_command(arguments, input: page("ann", "5%25", ["/gone"]) + line) == CommandResult {}
    expect listed_mentions("ann")
      == expected.union(Set.of([("http://ann.example/gone", copy needless)]))
  })
}
