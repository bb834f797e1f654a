// The web that the fetch command asks in the end-to-end tests, and the responses that it can give.
import tasks

pub data Visit { address: Text, began: MonotonicTime, ended: MonotonicTime? = none }

pub shared port Web = FakeWeb { serve, ask_for_gap, begin, end, visits_to, most_at_once }

pub type FakeWeb {
  responses: Map<Text, Text> = Map(),
  gap: Duration = 2s,
  visits: List<Visit> = [],
  peak: Int = 0,
}

pub fn FakeWeb.new() -> FakeWeb { FakeWeb {} }
pub fn FakeWeb.serve(edit self, address: Str, response: Str) { @responses[address] = response }
pub fn FakeWeb.ask_for_gap(edit self, gap: Duration) { @gap = gap }
pub fn FakeWeb.most_at_once(self) -> Int { @peak }

pub fn FakeWeb.visits_to(self, address: Str) -> List<Visit> {
  @visits.filter(visit => visit.address == address)
}

// Every test checks the pacing, as the hosts see it. A request that's killed never reaches `end`.
// Any other takes a second, so one that overlaps it fails here too.
pub fn FakeWeb.begin(edit self, address: Str, now: MonotonicTime) -> Int {
  for visit in @visits {
    if visit.address.split('/').get(2) == address.split('/').get(2) {
      expect now - (visit.ended else visit.began) >= @gap
    }
  }

  @visits.push(Visit { address, began: now })
  @peak = max(@peak, @visits.count(visit => visit.ended is none))
  @visits.size - 1
}

pub fn FakeWeb.end(edit self, visit: Int, now: MonotonicTime) -> Text {
  @visits[visit].ended = now
  @responses.get(@visits[visit].address) else not_found
}

pub fn fake_fetch(_name: Str) -> u8 {
  [address] = Env.args() else panic("the command gets one argument")
  visit = Web.begin(address, Clock.monotonic())
  _ = tasks.sleep(1s)
  response = Web.end(visit, Clock.monotonic())
  if response == unreachable { return 6 }
  Console.print(response)
  0
}

pub fn pause_between(first: Visit, second: Visit) -> Duration {
  second.began - (first.ended else panic("the first visit has ended"))
}

pub fn is_just_over(pause: Duration, least: Duration) -> Bool { least <= pause < least + 100ms }

pub const probe = "http://up.example/ok"
pub const profile = "http://social.example/ann"
pub const braced = `http://ann.example/docs/{1A2B}.pdf`
pub const escaped = "http://ann.example/docs/%7B1A2B%7D.pdf"

// In place of a response, this makes the command exit with 6, as curl does for an unknown host.
pub const unreachable = ""

pub const bad_request = "HTTP/1.1 400 Bad Request\n\n"
pub const forbidden = "HTTP/1.1 403 Forbidden\n\n"
pub const not_found = "HTTP/1.1 404 Not Found\n\n"
pub const server_error = "HTTP/1.1 500\n\n"
pub const denied = "HTTP/1.1 999 Denied\n\n"

pub fn html(body: Str) -> Text { "HTTP/1.1 200 OK\ncontent-type: text/html\n\n{body}" }
pub fn redirect(status: Int, to: Str) -> Text { "HTTP/1.1 {status} Moved\nlocation: {to}\n\n" }

pub fn too_many_requests(pause: Duration) -> Text {
  "HTTP/1.1 429 Too Many Requests\nRetry-After: {pause.seconds()}\n\n"
}

pub fn up_or_down(is_up: Bool) -> Text {
  if is_up { html("") } else { server_error }
}
