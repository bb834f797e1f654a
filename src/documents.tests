fn links_in(source: Str) -> Text {
  read_page("https://a.example/docs/", source).links.map(link => link.text()).join(" ")
}

test "links, pictures and scripts are found, each once" {
  source = `<A HREF=x><a href="./x"><img src="/p.png"><a href="x#y"><script src="//b.example">`
  expect links_in(source)
    == "https://a.example/docs/x https://a.example/p.png https://a.example/docs/x#y https://b.example/"
}

test "each kind of tag has its link read" {
  by_href = "<{each("a", "area", "link")} href=x src=y>"
  expect links_in(by_href) == "https://a.example/docs/x"
  tag = each("img", "script", "iframe", "embed", "audio", "video", "source", "track")
  expect links_in("<{tag} href=x src=y>") == "https://a.example/docs/y"
}

test "character references in an address are decoded" {
  expect links_in(`<a href="/?a=1&amp;b=2&copy=3">`) == "https://a.example/?a=1&b=2&copy=3"
}

test "what a visitor can't follow isn't a link" {
  source = each(
    `<!-- <a href="x"> -->`,
    `<script>write('<a href="x">')</script>`,
    `<a name="x">`,
    `<a href="mailto:ann@a.example">`,
    `<link rel="DNS-Prefetch preconnect" href="https://fonts.example">`,
    `<link rel="preconnect" href="https://fonts.example">`,
    `<link rel="dns-prefetch" href="https://fonts.example">`,
    `<link rel="pingback" href="/xmlrpc.php">`,
  )
  page = read_page("https://a.example/", source)
  expect page.links.is_empty() and page.malformed.is_empty()
}

type Markup =
  | link(u8)
  | picture(u8)
  | slip(u8)
  | base(u8)
  | anchor(u8)
  | no_picture(is_blank: Bool)
  | within(Wrapper, List<Markup>)

table Wrapper            | start: Str                                    | end: Str       | is_template: Bool {
  block                  | "<div>"                                       | "</div>"       | false
  template               | "<template>"                                  | "</template>"  | true
  slashed                | "<TEMPLATE/>"                                 | "</Template >" | true  // HTML ignores the slash.
  after_drawing          | "<svg><template/><template></template></svg>" | ""             | false
  after_careless_drawing | "<svg><template></svg>"                       | ""             | false
}

// With `is_live`, this leaves out whatever a visitor's browser does nothing with.
fn source_of(markup: [Markup], is_live: Bool) -> Text {
  markup
    .map(part => match part {
      :link(n) => "<a href={n}>"
      :picture(n) => "<img src={n}.png>"
      :slip(n) => "<a href=htp:{n}>"
      :base(n) => "<base href=/{n}/>"
      :anchor(n) => "<p id={n}>"
      :no_picture(is_blank) => if is_live {
        ""
      } else if is_blank {
        "<img src=' '>"
      } else {
        "<iframe src=''></iframe>"
      }
      :within(wrapper, inner) if is_live => if wrapper.is_template {
        ""
      } else {
        source_of(inner, is_live)
      }
      :within(wrapper, inner) => wrapper.start + source_of(inner, is_live) + wrapper.end
    })
    .join("")
}

test "a page has just the links of its live markup, and all of its anchors" (markup: List<Markup>) {
  source = each("", "</template>") + source_of(markup, is_live: false)
  (page, live) = (version(source), version(source_of(markup, is_live: true)))
  expect page.links == live.links and page.malformed == live.malformed
  expect page.anchors == read_anchors(source)
}

test "an empty href is a link to its page, and an anchor in a template is found" {
  expect links_in("<a href=''>") == "https://a.example/docs/"
  expect read_anchors("<template id=a><p id=b></template>") == Set.of(["a", "b"])
}

test "the first base applies to the whole page" {
  expect links_in(`<a href=x><base target=_top><base href="/v2/"><base href="/v3/">`)
    == "https://a.example/v2/x"
}

test "a base that isn't a web address is ignored" {
  expect links_in("<base href='{each("mailto:a", "http://a b")}'><a href=x>")
    == "https://a.example/docs/x"
}

test "a malformed address is kept as it was written" {
  expect read_page("https://a.example/", `<a href="http://a b">`).malformed.keys() == ["http://a b"]
}

test "an anchor is any element's id, or the name of an <a>" {
  names = read_anchors(`<h2 id=Fees><a name=old><p id="é"><input name=q><!-- <p id=gone> -->`)
  expect has_anchor(names, each("Fees", "old", "%C3%A9", "Fees:~:text=ten"))
  expect not has_anchor(names, each("fees", "q", "gone", "%FF", "gone:~:text=ten"))
}

fn version(source: Str) -> Page { read_page("https://a.example/", source) }

test "a page changes if it's new or deleted, or if its set of anchors differs" {
  page = version("<h2 id=fees><a name=old>")
  expect is_change(none, page) and is_change(page, none) and is_change(none, none)
  expect is_change(none, version(""))
  for source in ["<h2 id=fees>", "<h2 id=Fees><a name=old>", "<h2 id=fees><a name=old id=new>"] {
    expect is_change(page, version(source))
  }

  expect not is_change(page, version("<p id=old>Text<a name=fees href=x><p id=old><input name=q>"))
  expect not is_change(version(""), version("<a href=x>"))
}

test "a page that was saved without its anchors changes with its next version" {
  expect is_change(Page {}, version(""))
}

test "in HTML, as in a browser, <script/> runs to the next </script>" {
  expect read_anchors(`<script/><p id=a></script><p id=b>`) == Set.of(["b"])
}

test "some anchors need no name" {
  expect has_anchor(Set(), each("", "top", "TOP", "/cart", "!cart", ":~:text=ten"))
}

type Piece = word | equals | escaped_equals | directive

test "an anchor works in any page if its first = comes before any :~:" (pieces: List<Piece>) {
  anchor = "a"
    + pieces
      .map(piece => match piece {
        :word => "t"
        :equals => "="
        :escaped_equals => "%3D"
        :directive => ":~:"
      })
      .join("")
  expect has_anchor(Set(), anchor)
    == (pieces.first_where(piece => piece is :equals | :directive) == :equals)
}
