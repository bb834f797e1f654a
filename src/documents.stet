// Reads the links and the named anchors out of HTML.
import bytes { Bytes }
import html
import ./links { Link }

// What a page links to, each once. `malformed` has the hrefs that aren't addresses, as written.
pub data Page {
  links: Set<Link> = Set(),
  malformed: Set<Text> = Set(),
  // This is none only in a page from a folder of version 1: either it was saved before anchors were
  // kept, or two saved pages were merged into it. Its next version then counts as a change.
  anchors: Set<Text>? = none,
  is_from_version_1: Bool = false,
}

pub Page is Bytes { is_from_version_1 as "has_older_address" }

// Whether going from one version of a page to the next may mend or break a link to it. None is a
// page that isn't there.
pub fn is_change(previous: read Page?, next: read Page?) -> Bool {
  next is none or previous?.anchors is none or previous?.anchors != next?.anchors
}

pub fn dropped_links(previous: read Page?, next: read Page?) -> Set<Link> {
  earlier = previous else return Set()
  if next is some(later) { earlier.links.difference(later.links) } else { copy earlier.links }
}

table link_attribute(tag: Str) -> Str? {
  "a" or "area" or "link"                   => "href"
  "img" or "script" or "iframe" or "embed"  => "src"
  "audio" or "video" or "source" or "track" => "src"
  else                                      => none
}

// These name a server to warm up or to call, and often have nothing to show at that address.
const server_relations: List<Text> = ["preconnect", "dns-prefetch", "pingback"]

fn written_link(tag: html.Tag) -> Str? {
  relations = (tag.get("rel") else "").lower_ascii()
  if relations.words().any(relation => server_relations.has(relation)) { return none }
  attribute = try link_attribute(tag.name)
  written = try tag.get(attribute)

  // An empty href leads to the page itself, but an empty src loads nothing.
  if attribute == "src" and written.trim().is_empty() { none } else { written }
}

// `templates` has an entry for each that's open, which is true if it's in SVG or MathML. Only such
// a one can be closed by a slash, or by the end of what it's in.
fn track_templates(edit templates: List<Bool>, token: html.Token) {
  match token {
    :start(tag) if tag.name == "template" => if not (tag.foreign and tag.is_self_closing) {
      templates.push(tag.foreign)
    }
    :end("template") => _ = templates.pop()
    :end("svg" | "math") => while templates.last() == true { _ = templates.pop() }
    else => {}
  }
}

pub fn read_page(address: Str, source: Str) -> Page {
  var written = Set<Text>(), anchors = Set<Text>(), base_href: Text? = none
  var templates = List<Bool>()
  for token in html.tokenizer(source) {
    track_templates(edit templates, token)
    :start(tag) = token else continue
    add_anchors(edit anchors, tag)
    if not templates.is_empty() { continue }
    if written_link(tag) is some(href) { written.add(href) }
    if tag.name == "base" and base_href is none { base_href = tag.get("href") }
  }

  // The first <base> applies to the whole page, even to the links above it.
  base = if links.resolve(address, base_href else "") is :web(link) {
    link.address
  } else {
    address
  }

  var page = Page { anchors }
  for href in written {
    match links.resolve(base, href) {
      :web(link) => page.links.add(link)
      :malformed => page.malformed.add(href)
      :other_scheme => {}
    }
  }

  page
}

fn add_anchors(edit names: Set<Text>, tag: html.Tag) {
  if tag.get("id") is some(id) { names.add(id) }
  if tag.name == "a" and tag.get("name") is some(name) { names.add(name) }
}

pub fn read_anchors(source: Str, is_xhtml: Bool = false) -> Set<Text> {
  var names = Set<Text>(), rest = source, tokens = html.tokenizer(source)
  while tokens.next() is some(token) {
    :start(tag) = token else continue
    add_anchors(edit names, tag)

    // In XHTML, <script/> is a whole element. The tokenizer would take what follows for its text.
    if is_xhtml and tag.is_self_closing {
      rest = rest[tokens.position..]
      tokens = html.tokenizer(rest)
    }
  }

  names
}

// Whether a link to `anchor` works in a document that has these names.
pub fn has_anchor(names: Set<Text>, anchor: Str) -> Bool {
  name = anchor.cut_text(":~:").0  // What follows is text for the browser to highlight.
  not needs_name(name)
    or names.has(name)
    or (name.percent_decode() is some(plain) and names.has(plain))
}

// A browser knows the top of any page. The page's script reads a route, which begins with #/ or #!,
// and a setting such as #t=30.
fn needs_name(anchor: Str) -> Bool {
  if anchor.is_empty() or anchor.equals_no_case_ascii("top") { return false }
  not (anchor[0] is '/' | '!' or anchor.has('='))
}
