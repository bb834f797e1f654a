const base = "https://shop.example/help/faq.html?lang=en"

fn resolved(written: Str) -> Text {
  match resolve(base, written) {
    :web(link) => link.text()
    :other_scheme => "other scheme"
    :malformed => "malformed"
  }
}

test "relative addresses are resolved against the page" {
  expect resolved("returns.html") == "https://shop.example/help/returns.html"
  expect resolved("../../a/./b") == "https://shop.example/a/b"
  expect resolved("/") == "https://shop.example/"
  expect resolved("//cdn.example/a.png") == "https://cdn.example/a.png"
  expect resolved("?lang=de") == "https://shop.example/help/faq.html?lang=de"
  expect resolved("") == base
  expect resolve(base, "#fees") == :web(Link { address: base, anchor: "fees" })
}

test "spellings of one address are merged" {
  written = each("HTTP://A.Example", "http://a.example:80/", "http://a.example/x/..#")
  expect resolved(written) == "http://a.example/"
}

test "addresses that a server can tell apart stay apart" {
  written = each(
    "https://a.example:80/",
    "http://a.example./",
    "http://a.example/A",
    "http://a.example/%c3%a9",
    "http://a.example/?b=1&a=2",
  )
  expect resolved(written) == written
}

test "what browsers forgive is forgiven" {
  expect resolved(" /My Report.pdf\n") == "https://shop.example/My%20Report.pdf"
  expect resolved("/a\n/b") == "https://shop.example/a/b"
  expect resolved("\\a\\b?c\\d") == "https://shop.example/a/b?c%5Cd"
  expect resolved("http://münchen.de/ü") == "http://xn--mnchen-3ya.de/%C3%BC"
  expect resolved("//ann@münchen.de:81?a@b") == "https://ann@xn--mnchen-3ya.de:81/?a@b"
  expect resolved("//münchen.de") == "https://xn--mnchen-3ya.de/"
}

// The expected addresses are from Node's URL.
test "an address that works in a browser isn't called invalid" {
  expect resolved("12:30 lunch.pdf") == "https://shop.example/help/12:30%20lunch.pdf"
  expect resolved("https:/menu") == "https://shop.example/menu"
  expect resolved("https:menu") == "https://shop.example/help/menu"
  expect resolved(each("http:/a.example", "http:a.example")) == "http://a.example/"
  expect resolved(each("https:///a.example", "///a.example")) == "https://a.example/"
  expect resolved("//m%C3%BCnchen.de") == "https://xn--mnchen-3ya.de/"
}

test "a file's name needs no ./ before it, unless it looks like a scheme" (rest: Text) {
  name = each("1", "é", "a b", "_a") + each("", ":") + rest
  expect resolved(each("", "https:") + name) == resolved("./{name}")
}

test "a host is found after any run of slashes, however it's escaped" (extra: u8, rest: Text) {
  slashes = each("/", "\\").repeat(Int(extra) % 4)
  (start, scheme) = each(("//", "https"), ("https://", "https"), ("http:", "http"))
  host = each("a.example", "%61%2Eexample")
  expect resolved("{start}{slashes}{host}/{rest}") == resolved("{scheme}://a.example/{rest}")
}

table Piece  | written: Str | in_path: Str | in_query: Str {
  letter     | "a"          | "a"          | "a"
  digit      | "5"          | "5"          | "5"
  folder     | "/a"         | "/a"         | "/a"
  marks      | "[':"        | "[':"        | "[':"
  percent    | "%"          | "%"          | "%"
  escape     | "%7b"        | "%7b"        | "%7b"
  caret      | "^"          | "%5E"        | "^"
  open_brace | `{`          | "%7B"        | `{`
  bar        | "|"          | "%7C"        | "|"
  end_brace  | `}`          | "%7D"        | `}`
  space      | " a"         | "%20a"       | "%20a"
  accent     | "é"          | "%C3%A9"     | "%C3%A9"
  quotes     | "\"`"        | "%22%60"     | "%22%60"
  angles     | "<>"         | "%3C%3E"     | "%3C%3E"
  backslash  | "\\a"        | "/a"         | "%5Ca"
}

test "each character has one spelling in a path and one in a query, whatever else a link holds" (
  path: List<Piece>,
  query: List<Piece>,
  anchor: List<Piece>,
) {
  [in_path, in_query, in_anchor] = [path, query, anchor].map(
    pieces => pieces.map(piece => piece.written).join("")
  ) else panic("there are three")
  folder = "https://a.example/a" + path.map(piece => piece.in_path).join("")
  ending = "?" + query.map(piece => piece.in_query).join("")
  expected = "{folder}/x{ending}"

  // It's the same whether it's given whole, or is found on a page or in a redirect.
  whole = parse("https://a.example/a{in_path}/x?{in_query}#{in_anchor}") else panic("it's valid")
  expect whole.address == expected and parse(whole.text()) == whole
  expect host_of(whole.address) == "a.example"
  for (from, reference) in [
    ("https://a.example/", "a{in_path}/x?{in_query}"),
    ("https://b.example/", "//a.example/a{in_path}/x?{in_query}"),
    ("{folder}/y", "x?{in_query}"),
    ("{folder}/x", "?{in_query}"),
    (expected, ""),
  ] {
    expect resolve(from, reference) == :web(Link { address: expected })
    :web(link) = resolve(from, "{reference}#{in_anchor}") else panic("it's valid")
    expect link.address == expected and parse(link.text()) == link
  }
}

test "an anchor is kept as it's written, unless something in the href is unfit for an address" {
  expect resolved("/a|b#c|d#e").cut('#').1 == "c|d#e"
  expect resolved("{each("/a b", "/100%", "?é")}#c|d#e").cut('#').1 == "c%7Cd%23e"
  expect resolved("#5% é").cut('#').1 == "5%25%20%C3%A9"
}

test "only web addresses are links" {
  expect resolved(each("mailto:a b", "JavaScript:go(\"x\")", "ftp://a.example/")) == "other scheme"
  expect resolved(each("file:///etc/passwd", " FILE:menu.pdf", "htt0://a.example/")) == "malformed"
  expect resolved(each("http://", "http://a b/", "https://a.example:99999/")) == "malformed"
  expect resolved(each("https: a", "/a\u{1}b", "//a b@a.example/")) == "malformed"
  expect parse(each("", "#a", "/a", "//a.example/", "ftp://a.example/")) is none
}

const letters: List<Text> = ["h", "t", "p", "s", "x"]

fn one_slip_from(word: Str) -> List<Text> {
  var slips = List<Text>()
  for at in 0..=word.size {
    for letter in letters + [""] {
      slips.push(word[..at] + letter + word[at..])
      if at < word.size { slips.push(word[..at] + letter + word[at + 1..]) }
    }
  }

  slips
}

test "a scheme is a mistake exactly if it's one slip from http or https" {
  slips = Set.of(one_slip_from("http") + one_slip_from("https"))
  var schemes: List<Text> = [""]
  for _ in 0..6 {
    schemes = schemes.flat_map(start => letters.map(letter => start + letter))
    for scheme in schemes {
      expected = if scheme is "http" | "https" {
        "{scheme}://a.example/"
      } else if slips.has(scheme) {
        "malformed"
      } else {
        "other scheme"
      }

      expect (scheme, resolved("{scheme}://a.example/")) == (scheme, expected)
      expect resolved("{scheme.upper_ascii()}://a.example/") == expected
    }
  }
}

test "a host is paced as one, however it's spelled" {
  link = parse(each("http://a.example", "https://u:p@A.example.:8443/x")) else panic("it's valid")
  expect host_of(link.address) == "a.example"
}

test "an IP address is paced as one, however it's spelled" {
  v6 = each("[2001:DB8:0:0:0:0:0:1]", "[2001:0db8::0.0.0.1]")
  expect host_of("http://{v6}/") == host_of("http://[2001:db8::1]/")
  v4 = each("[::ffff:192.0.2.1]", "[::ffff:c000:201]")
  expect host_of("http://{v4}/") == host_of("http://192.0.2.1/")
  expect host_of("http://[2001:db8::1]/") != host_of("http://[2001:db8::2]/")
}

// The proofs about pacing take host_of on trust.
test "nothing around a host's name changes its pace" (rest: Text) {
  written = each("http://", "HTTPS://", "http://b.example@", "http://b.example:80@")
    + each("a.example", "A.Example.", "%61.example", "ａ.example:8080")
    + each("/", "?", "#", "\\", "/@b.example/", "?@b.example/")
    + rest
  if parse(written) is some(link) { expect host_of(link.address) == "a.example" }
}

test "a spelling that would give a host a second pace isn't fetched" {
  expect resolved(
    each("//%31%32%37.1/", "//a.example%2F/", "//127.1/", "//0x7f.0.0.1/", "//2130706433/")
  ) == "malformed"
}

test "any link has a host, and reads back as itself" (written: Text) {
  if resolve(base, each("", "//", "http://") + written) is :web(link) {
    expect not host_of(link.address).is_empty()
    expect parse(link.text()) == link
  }
}
