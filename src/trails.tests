fn link(path: Str) -> Link {
  links.parse("https://a.example{path}") else panic("it's valid")
}

fn permanent(location: Str) -> Answer { :redirect(location, true, false) }
fn temporary(location: Str) -> Answer { :redirect(location, false, false) }
fn page_with(anchor: Str) -> Answer { :html(Set.of([copy anchor]), none) }

// Gives the answers in turn. Only the last may end the check.
fn outcome(path: Str, answers: [Answer]) -> Outcome? {
  var trail = Trail.new(link(path)), last: Outcome? = none
  for answer in answers {
    expect last is none
    last = trail.advance(answer)
  }

  last
}

test "a link has moved to where its first permanent redirects lead" {
  expect outcome("/a", [permanent("b"), permanent("c"), :opaque]) == :moved(link("/c"))
  expect outcome("/a", [permanent("b"), temporary("c"), permanent("d"), :opaque])
    == :moved(link("/b"))
  expect outcome("/a", [temporary("b"), permanent("c"), :opaque]) == :works
}

test "a link that moved to a dead end has failed" {
  expect outcome("/a", [permanent("b"), :failed(:status(404))]) == :failed(:status(404))
  expect outcome("/a", [permanent("http://")]) == :failed(:bad_redirect)
}

test "a Location is relative to the hop that gave it" {
  expect outcome("/a", [permanent("/x/b"), permanent("c"), :opaque]) == :moved(link("/x/c"))
}

test "a redirect out of the web isn't followed" {
  expect outcome("/a", [permanent("ftp://a.example/")]) == :works
  expect outcome("/a", [permanent("file:///etc/passwd")]) == :failed(:bad_redirect)
}

test "loops are detected" {
  expect outcome("/a", [temporary("a#again")]) == :failed(:redirect_loop)
  expect outcome("/a", [permanent("b"), temporary("c"), permanent("HTTPS://A.example:443/b")])
    == :failed(:redirect_loop)
}

test "twenty redirects are followed, and no more" {
  twenty = List.filled_by(20, hop => temporary("/{hop}"))
  expect outcome("/a", twenty) is none
  expect outcome("/a", twenty + [temporary("/more")]) == :failed(:too_many_redirects)
}

test "an anchor is carried through redirects, unless one names another" {
  expect outcome("/a#x", [permanent("b"), page_with("x")]) == :moved(link("/b#x"))
  expect outcome("/a#x", [permanent("b#y"), page_with("y")]) == :moved(link("/b#y"))
  expect outcome("/a#x", [permanent("b"), page_with("y")]) == :failed(:missing_anchor("x"))
}

test "a redirect that ends in # drops the anchor" {
  expect outcome("/a#x", [permanent("b#"), page_with("y")]) == :moved(link("/b"))
}

type Fragment = absent | empty | named
type Fragments = List<Fragment> where it.size <= 20

test "the anchor that's looked for is what followed the last #" (hops: Fragments) {
  var trail = Trail.new(link("/start#first")), written = "/start#first"
  for at, fragment in hops {
    location = match fragment {
      :absent => "/{at}"
      :empty => "/{at}#"
      :named => "/{at}#n{at}"
    }

    if fragment is not :absent { written = location }
    expect trail.advance(temporary(location)) is none
  }

  expect written.cut('#').1 == trail.current.anchor
}

test "a page that's cut off fails only if its anchor hadn't come" {
  cut_off: Answer = :html(Set.of(["x"]), :timed_out)
  expect outcome(each("/a", "/a#x"), [cut_off]) == :works
  expect outcome("/a#y", [cut_off]) == :failed(:timed_out)
}
