// Turns what a page or a redirect says into one spelling of a web address, so that duplicates
// merge.
import addr
import url
import ./host_names

// `address` is what gets fetched, and `anchor` is what followed the #, or "" if nothing did.
pub data Link { address: Text, anchor: Text = "" }

pub type Resolved =
  | web(Link)
  | other_scheme  // such as mailto: or javascript:
  | malformed

pub fn Link.text(self) -> Text {
  if @anchor.is_empty() { copy @address } else { "{@address}#{@anchor}" }
}

// The name that requests are paced by. A host's schemes and ports share one pace.
pub fn host_of(address: Str) -> Text {
  strict = url.repair(address) else panic("a link's address is valid, but for any bare %")
  name = url.parse(strict)?.normalized_host() else panic("a link's address has a host")
  ip = addr.parse(name.trim_prefix("[").trim_suffix("]")) else return name
  "{ip.unmapped()}"
}

// Reads a whole http or https address.
pub fn parse(written: Str) -> Link? {
  normalized("about:blank", try with_ascii_host(tidied(written)))
}

// Whether a whole address has a character that isn't fit for one, such as a space or a bare %.
pub fn needs_repair(written: Str) -> Bool {
  with_ascii_host(tidied(written)) is some(reference) and url.parse(reference) is none
}

// Resolves an href or a Location against the address of the document that it came from.
pub fn resolve(base: Str, written: Str) -> Resolved {
  reference = tidied(written)
  if scheme_of(reference) is some(scheme) and not is_web_scheme(scheme) {
    return if is_mistake(scheme) { :malformed } else { :other_scheme }
  }

  if resolve_web(base, reference) is some(link) { :web(link) } else { :malformed }
}

fn resolve_web(base: Str, reference: Str) -> Link? {
  normalized(base, try with_ascii_host(in_strict_form(base, reference)))
}

// Rewrites what a browser follows but RFC 3986 refuses: too many or too few slashes before a host,
// the base's own scheme before a path, and a colon in a path's first name.
fn in_strict_form(base: Str, reference: Str) -> Text {
  prefix = if scheme_of(reference) is some(scheme) { "{scheme}:" } else { "" }
  rest = reference[prefix.size..]
  if rest.starts_with("//") or not base.starts_with(prefix) {
    return "{prefix}//{rest[rest.skip(0, "/")..]}"
  }

  first_name = rest[..rest.find_in(authority_ends) else rest.size]
  if first_name.has(':') { "./{rest}" } else { copy rest }
}

const authority_ends = ascii_set("/?#")

fn with_ascii_host(reference: Str) -> Text? {
  after_scheme = if scheme_of(reference) is some(scheme) { scheme.size + 1 } else { 0 }
  rest = reference[after_scheme..].strip_prefix("//") else return copy reference
  authority = rest[..rest.find_in(authority_ends) else rest.size]
  user_size = if authority.find_last('@') is some(at) { at + 1 } else { 0 }
  host = authority[user_size..].cut(':').0
  if host.is_ascii() and not host.has('%') { return copy reference }

  start = after_scheme + 2 + user_size
  ascii = try host_names.to_ascii(try host.percent_decode())
  "{reference[..start]}{ascii}{reference[start + host.size..]}"
}

fn is_web_scheme(scheme: Str) -> Bool { scheme == "http" or scheme == "https" }

// No visitor can open a file on the author's disk, or an address whose http is misspelled.
fn is_mistake(scheme: Str) -> Bool {
  scheme == "file" or is_within_a_letter(scheme, "http") or is_within_a_letter(scheme, "https")
}

// Whether adding, dropping or changing one letter at most turns `a` into `b`.
fn is_within_a_letter(a: [u8], b: [u8]) -> Bool {
  var at = 0
  while at < a.size and a[at] == b.get(at) { at += 1 }
  if at == a.size or at == b.size { return (a.size - b.size).abs() <= 1 }
  a[at..] == b[at + 1..] or a[at + 1..] == b[at..] or a[at + 1..] == b[at + 1..]
}

const scheme_bytes = ascii_set_where(c => c.is_letter() or c.is_digit() or c is '+' | '-' | '.')

fn scheme_of(reference: Str) -> Text? {
  end = reference.skip(0, scheme_bytes)
  if end == 0 or not reference[0].is_letter() or reference.get(end) != ':' { return none }
  reference[..end].lower_ascii()
}

// Forgives what browsers do: space around an address, line breaks in it, and \ for / in its path.
fn tidied(written: Str) -> Text {
  joined = written.trim().replace("\t", "").replace("\n", "").replace("\r", "")
  path_end = min(joined.find_or_end('?'), joined.find_or_end('#'))
  joined[..path_end].replace("\\", "/") + joined[path_end..]
}

// Resolves a reference, and gives each part of the result its one spelling. Percent escapes and a
// host's final dot stay as they are. Some servers redirect from one spelling of those to the other,
// which would look like a loop if the two were merged.
fn normalized(base: Str, reference: Str) -> Link? {
  // Refuse what no escape can mend, such as a control character or a space in the host.
  is_fit = url.parse(reference) is not none
  if not is_fit and not can_be_repaired(reference) { return none }

  // Escape here, and resolve without changing a byte. url.resolve would escape more than a browser
  // does, and what it escapes in one part depends on what it finds in the others.
  (location, fragment) = reference.cut('#')
  absolute = try url.resolve_as_written(base, location.percent_encode(query_bytes))
  parts = try Url.raw_parts(absolute)
  address = (try origin_of(parts)) + target_of(parts)

  // An anchor is escaped only if the link is unfit as it stands. A bare % in the path makes it so
  // even if that came from the base, or the link wouldn't read back as a report spells it.
  anchor = fragment else return Link { address }
  if is_fit and url.parse(address) is not none { return Link { address, anchor } }
  Link { address, anchor: (try url.repair("#{anchor}"))[1..] }
}

// url.repair would trim any space that's left at the start, as in "https: a".
fn can_be_repaired(reference: Str) -> Bool {
  reference == reference.trim() and url.repair(reference) is not none
}

// The scheme and the host in lower case, with any user, and the port unless it's the default.
// Returns none unless those are a web address's.
fn origin_of(parts: UrlParts) -> Text? {
  scheme = (try parts.scheme).lower_ascii()
  if not is_web_scheme(scheme) { return none }
  default_port = if scheme == "http" { 80 } else { 443 }
  host = (try parts.host).lower_ascii()
  origin = url.Parts {
    raw_scheme: scheme,
    userinfo: parts.userinfo,
    raw_host: host,
    port: if parts.port is some(port) and port != default_port { u16(port) } else { none },
    path: "",
  }

  if origin.normalized_host() is none { none } else { origin.text() }
}

// The path, with the escapes that only a path needs, and the query.
fn target_of(parts: UrlParts) -> Text {
  path = if parts.path.is_empty() { "/" } else { escaped_path(parts.path) }
  if parts.query is some(query) { "{path}?{query}" } else { path }
}

pub fn escaped_path(path: Str) -> Text { path.percent_encode(path_bytes) }

// A browser sends these as they're written, and escapes any other byte. A % is never escaped.
const query_bytes = ascii_set_where(c => c is '!'..='~' and c is not '"' | '<' | '>' | '\\' | '`')
const path_bytes = ascii_set_where(c => query_bytes.has(c) and c is not '^' | '{' | '|' | '}')
