fn reply_to(output: [u8], ending: Ending = :whole) -> Reply? {
  read(output, ending, Moment.epoch())
}

fn answer_to(output: [u8], ending: Ending = :whole) -> Answer? { reply_to(output, ending)?.answer }

const page = "HTTP/2 200 \r\nContent-Type: Text/HTML; charset=utf-8\r\n\r\n<p id=a>"

test "an HTML page gives its anchors" {
  expect answer_to(page) == :html(Set.of(["a"]), none)
  expect answer_to("HTTP/1.1 103 Early Hints\nLink: </a>\n\n{page}") == answer_to(page)
  expect answer_to(page, :interrupted(:timed_out)) == :html(Set.of(["a"]), :timed_out)
}

test "an XHTML page gives its anchors too" {
  expect answer_to(page.replace("Text/HTML", "application/xhtml+xml")) == answer_to(page)
}

test "an empty <script/> doesn't hide the rest of an XHTML page" {
  head = "HTTP/1.1 200 OK\ncontent-type: application/xhtml+xml\n\n"
  expect answer_to(head + `<script src="a.js"/><p id="fees"/>`) == :html(Set.of(["fees"]), none)
}

// HTML takes what's in most of these for text.
type Element = p | svg | script | style | title | textarea | iframe | noframes | noembed | xmp

test "an XHTML page has the id of every element in it" (elements: List<(Element, Bool)>) {
  var output = "HTTP/1.1 200 OK\ncontent-type: application/xhtml+xml\n\n", ids = Set<Text>()
  for at, (element, is_empty) in elements {
    ending = if is_empty { "/>" } else { ">text</{element.name}>" }
    output.add("<{element.name} id='e{at}'{ending}")
    ids.add("e{at}")
  }

  expect answer_to(output) == :html(ids, none)
}

test "every 2xx status works" {
  for status in 200..300 { expect answer_to("HTTP/1.1 {status}\n\n") == :opaque }
}

test "anchors are read in the page's own charset" {
  head = "HTTP/1.1 200 OK\ncontent-type: text/html; charset=latin1\n\n"
  expect answer_to(concat([head, "<p id=", [0xe9], ">"])) == :html(Set.of(["é"]), none)
}

test "a file, a huge page and a page behind a password are there, with unknown anchors" {
  expect answer_to("HTTP/1.1 200 OK\ncontent-type: application/pdf\n\n%PDF") == :opaque
  expect answer_to(page, :cut_by_us) == :opaque
  expect answer_to("HTTP/1.1 401 Unauthorized\n\n") == :opaque
}

test "only 301 and 308 are permanent" {
  status = each(301, 302, 303, 307, 308)
  expect answer_to("HTTP/1.1 {status} Moved\r\nLOCATION:  /a:b \r\n\r\n")
    == :redirect("/a:b", status == 301 or status == 308, false)
  expect answer_to("HTTP/1.1 {status} Moved\n\n") == :failed(:bad_redirect)
}

test "a Location that isn't UTF-8 keeps its bytes" {
  expect answer_to(concat(["HTTP/1.1 302 \nlocation: /", [0xe9], "\n\n"]))
    == :redirect("/%e9", false, false)
}

test "other statuses are failures" {
  status = each(304, 403, 404, 410, 500, 503, 999)
  expect reply_to("HTTP/1.1 {status}\n\n") == Reply { answer: :failed(:status(status)) }
}

test "a host can ask for a pause, of up to an hour" {
  expect reply_to("HTTP/1.1 429\n\n") == Reply { answer: :throttled, pause: 1m }
  expect reply_to("HTTP/1.1 429\nRetry-After: 99999999\n\n")?.pause == 1h
  expect reply_to("HTTP/1.1 503\nRetry-After: Thu, 01 Jan 1970 00:02:00 GMT\n\n")?.pause == 2m
  expect reply_to("HTTP/1.1 200\nRetry-After: 5\n\n")?.pause == 0s
}

test "a pause that ends at a date is measured by the host's own clock" {
  output = "HTTP/1.1 {each(429, 503)}\nDate: Thu, 01 Jan 1970 00:00:00 GMT\n"
    + "Retry-After: Thu, 01 Jan 1970 00:02:00 GMT\n\n"
  our_time = Moment.epoch() + each(5m, -5m, 0s)
  expect read(output, :whole, our_time)?.pause == 2m
}

test "anything else isn't a response" {
  output =
    each("", "<html>\n\n", "HTTP/1.1 ok\n\n", "HTTP/1.1 200 OK\nServer: x\n", "HTTP/2 100\n\n")
  expect reply_to(output) is none
}

test "a damaged response doesn't panic" (position: u8, junk: List<u8>) {
  at = Int(position) % page.size
  _ = reply_to(concat([page.bytes[..at], junk, page.bytes[at..]]))
}
