// Follows one link through its redirects, a hop at a time. It makes no request itself, so that each
// hop can wait its turn at its own host.
import ./documents
import ./links { Link }
import ./replies { Answer, Failure }

const max_redirects = 20  // Browsers give up here too.

// What one check of a link found.
pub type Outcome = works | moved(to: Link) | failed(Failure) | throttled | inconclusive

pub type Trail {
  pub readonly link: Link,  // as it is on the page
  pub readonly current: Link,  // what to fetch next
  pub readonly visited: List<Text> = [],  // the addresses that have redirected
  pub readonly began_after: Int = 0,  // the number of the last hurry before its first request
  moved_to: Link? = none,  // where the permanent redirects at the trail's start have led
  is_permanent: Bool = true,  // whether every redirect so far was
  has_cookie: Bool = false,  // whether any of them set one
}
  // No address is fetched twice in one check, and no check goes on for ever.
  claim not @visited.has(@current.address)
  claim @visited.size <= 20

pub fn Trail.new(link: Link) -> Trail { Trail { link, current: link } }

// Call this as the request for `current` is sent.
pub fn Trail.note_request(edit self, last_hurry: Int) {
  // Only its first request says when a check began.
  claim self == Trail {
    ..old self,
    began_after: if @visited.is_empty() { last_hurry } else { old @began_after },
  }

  if @visited.is_empty() { @began_after = last_hurry }
}

// The addresses that this check has been redirected to so far.
pub fn Trail.redirects(self) -> List<Text> {
  if @visited.is_empty() { [] } else { @visited[1..] + [@current.address] }
}

// Takes the answer for `current`. Returns none if there's another hop to fetch.
pub fn Trail.advance(edit self, answer: Answer) -> Outcome? {
  claim @link == old @link and @began_after == old @began_after
  claim if result is none { @visited == old @visited + [old @current.address] }
  claim @has_cookie == (old @has_cookie or answer is :redirect(_, _, true))

  // An answer that says nothing about the link is never its failure, and no other is dismissed.
  claim (result == :inconclusive) == (answer is :inconclusive)
  claim (result == :throttled) == (answer is :throttled)

  // The next hop is where the redirect leads, unless that's a loop or one redirect too many.
  claim if answer is :redirect(location, _, _)
      and links.resolve(old @current.address, location) is :web(target) {
    if old (target.address == @current.address or @visited.has(target.address)) {
      result == :failed(if @has_cookie { :cookie_loop } else { :redirect_loop })
    } else if old @visited.size < 20 {
      result is none and @current.address == target.address
    } else {
      result == :failed(:too_many_redirects)
    }
  }

  match answer {
    :html(anchors, interruption) => {
      if documents.has_anchor(anchors, @current.anchor) { return @arrived() }

      // If the page was cut off, the anchor may have been in the part that never came.
      :failed(interruption else :missing_anchor(@current.anchor))
    }
    :opaque => @arrived()
    :redirect(location, is_permanent, sets_cookie) => {
      @has_cookie = @has_cookie or sets_cookie
      match links.resolve(@current.address, location) {
        :web(target) => @follow(target, is_permanent, keeps_anchor: not location.has('#'))
        :other_scheme => @arrived()  // It hands over to a mail program or an app.
        :malformed => :failed(:bad_redirect)
      }
    }
    :failed(failure) => :failed(failure)
    :throttled => :throttled
    :inconclusive => :inconclusive
  }
}

fn Trail.follow(edit self, target: Link, is_permanent: Bool, keeps_anchor: Bool) -> Outcome? {
  // A redirect is called a loop exactly when it leads back to an address on this trail.
  claim (result is some(:failed(:redirect_loop | :cookie_loop)))
    == old (target.address == @current.address or @visited.has(target.address))

  if target.address == @current.address or @visited.has(target.address) {
    return :failed(if @has_cookie { :cookie_loop } else { :redirect_loop })
  }

  if @visited.size >= max_redirects { return :failed(:too_many_redirects) }

  @visited.push(@current.address)
  @current.address = target.address
  if not keeps_anchor { @current.anchor = target.anchor }

  @is_permanent = @is_permanent and is_permanent
  if @is_permanent { @moved_to = @current }
  none
}

fn Trail.arrived(self) -> Outcome {
  if @moved_to is some(target) { :moved(target) } else { :works }
}
