// Makes sense of what the fetch command printed: an HTTP response, as `curl --include` shows one.
import time
import extra/mime
import ./documents

// How long a host may ask to be left alone, and how long it gets if a 429 doesn't say.
const longest_pause = 1h
const usual_pause = 1m

pub type Failure =
  | status(Int)
  | fetch_failed(exit_code: Int)
  | timed_out
  | missing_anchor(Text)
  | bad_redirect
  | redirect_loop
  | too_many_redirects
  | cookie_loop  // A browser sends the cookie back, which may end the loop.

// Whether a visitor with a browser may well get the page all the same.
pub fn Failure.may_spare_visitors(self) -> Bool { self is :status(403 | 999) | :cookie_loop }

// Whether being offline would look the same.
pub fn Failure.may_be_ours(self) -> Bool { self is :fetch_failed(_) | :timed_out }

// How the command's output ended. We cut it at the read limit, or by killing what the command left
// running.
pub type Ending = whole | cut_by_us | interrupted(Failure)

pub type Answer =
  | html(anchors: Set<Text>, interruption: Failure?)
  | opaque  // It's there, but its anchors can't be known.
  | redirect(location: Text, is_permanent: Bool, sets_cookie: Bool)
  | failed(Failure)
  | throttled     // It's HTTP 429, so the host is there but won't say whether the page is.
  | inconclusive  // It says nothing about the link, for better or worse.

// Whether a host sent this, which shows that we can reach the web.
pub fn Answer.is_from_a_host(self) -> Bool {
  match self {
    :html(_, _) | :opaque | :redirect(_, _, _) | :throttled => true
    :failed(failure) => not failure.may_be_ours()
    :inconclusive => false
  }
}

// `pause` is how long the host asked us to stay away.
pub data Reply { answer: Answer, pause: Duration = 0s }

type Response { status: Int, headers: Map<Text, Text>, body: [u8] }

// Returns none if the output doesn't begin with a response's status line and all of its headers.
pub fn read(output: [u8], ending: Ending, now: Moment) -> Reply? {
  claim if result is some(reply) and reply.answer is :html(_, none) { ending is :whole }

  var response = try parse(output)
  while response.status < 200 { response = try parse(response.body) }
  Reply { answer: response.answer(ending), pause: response.pause(now) }
}

fn parse(output: [u8]) -> Response? {
  (status_line, some(after_status)) = output.cut('\n') else return none
  if not status_line.starts_with("HTTP/") { return none }
  status = try (try status_line.words().get(1)).parse_digits(10)
  if not 100 <= status <= 999 { return none }

  var headers = Map<Text, Text>(), rest = after_status
  loop {
    (line, some(after)) = rest.cut('\n') else return none
    rest = after
    if line.trim().is_empty() { return Response { status: Int(status), headers, body: rest } }
    if line.cut(':') is (name, some(value)) {
      headers[name.utf8_lossy().lower_ascii()] = header_text(value.trim())
    }
  }
}

// A browser percent-encodes the bytes of a Location that isn't UTF-8.
fn header_text(value: [u8]) -> Text {
  if value.utf8() is some(text) { return copy text }
  value.map(byte => if byte < 128 { "{Char(byte)}" } else { "%{Int(byte).hex(2)}" }).join("")
}

fn Response.answer(self, ending: Ending) -> Answer {
  match @status {
    200..=299 => @contents(ending)
    301 | 308 => @redirect(is_permanent: true)
    302 | 303 | 307 => @redirect(is_permanent: false)
    401 => :opaque  // The page asks its visitors to sign in.
    429 => :throttled
    else => :failed(:status(@status))
  }
}

fn Response.redirect(self, is_permanent: Bool) -> Answer {
  location = @headers.get("location") else return :failed(:bad_redirect)
  :redirect(location, is_permanent, sets_cookie: @headers.has("set-cookie"))
}

fn Response.contents(self, ending: Ending) -> Answer {
  content_type = @headers.get("content-type") else return :opaque
  media_type = content_type.cut(';').0.trim().lower_ascii()
  is_xhtml = media_type == "application/xhtml+xml"
  if media_type != "text/html" and not is_xhtml { return :opaque }

  interruption: Failure? = match ending {
    :whole => none
    :cut_by_us => return :opaque
    :interrupted(failure) => failure
  }

  source = mime.decode_web_page_lossy(@body, content_type)
  :html(documents.read_anchors(source, is_xhtml), interruption)
}

fn Response.pause(self, now: Moment) -> Duration {
  if @status is not 429 | 503 { return 0s }

  // A date to come back at is on the host's clock, which may differ from ours.
  sent_at = time.parse_http(@headers.get("date") else "", now) else now
  asked = time.parse_retry_after(@headers.get("retry-after") else "", sent_at, longest_pause)
  asked else if @status == 429 { usual_pause } else { 0s }
}
