// Decides from a link's past checks what to say about it, and when to check it again.
import bytes { Bytes }
import ./links { Link }
import ./replies { Failure }
import ./trails { Outcome }

// After this many inconclusive or throttled checks in a row, a link waits for its regular recheck.
const max_inconclusive = 3

// After this many throttled checks with no success or failure among them, a person has to look.
const max_throttled = 3

pub type FailureCount = Int where 1 <= it
pub data Policy { failures_needed: FailureCount, retry_delay: Duration, recheck_delay: Duration }

pub type Finding =
  | broken(Failure)
  | moved(to: Link)
  | doubtful(Failure)  // It keeps failing for us, but only a person can tell whether it's broken.
  | throttled          // Its host keeps answering 429.

// A history holds facts and no verdict, so it's still right if the policy changes between runs.
pub type History {
  checked_at: Moment? = none,
  failed_at: List<Moment> = [],  // the latest failures that counted, since the link last worked
  last_failure: Failure? = none,
  moved_to: Link? = none,                   // as of the last time that it worked
  inconclusive_in_a_row: Int = 0,           // counting the throttled ones
  times_throttled: Int = 0,                 // since the last success or failure
  pub readonly redirects: List<Text> = [],  // where the last success or failure was redirected to
}

pub History is Bytes

pub fn History.new() -> History {
  claim result.failed_at.is_empty()

  History {}
}

pub fn History.record(
  edit self,
  outcome: Outcome,
  now: Moment,
  policy: Policy,
  redirects: [Text] = [],
) {
  // Only a failure adds to the count, and by one at most. A link that works starts from nothing.
  claim match outcome {
    :failed(_) => @failed_at == old @failed_at
      or @failed_at == (old @failed_at + [now]).last_items(policy.failures_needed)
    :works | :moved(_) => @failed_at.is_empty()
    :throttled | :inconclusive => @failed_at == old @failed_at
  }

  // Any success or failure clears the 429s. Our own trouble neither adds to them nor clears them.
  claim @times_throttled == match outcome {
    :works | :moved(_) | :failed(_) => 0
    :throttled => old @times_throttled + 1
    :inconclusive => old @times_throttled
  }

  // A failure that comes a whole delay after the last one always counts.
  claim if outcome is :failed(_) and (old @failed_at).all(at => now - at >= policy.retry_delay) {
    @failed_at == (old @failed_at + [now]).last_items(policy.failures_needed)
  }

  // One that comes sooner doesn't, and any retry is still due a delay after the last that did.
  claim if outcome is :failed(_)
      and (old @failed_at).last() is some(at)
      and now - at < policy.retry_delay {
    @failed_at == old @failed_at
      and (not @is_undecided(policy) or @next_check(now, policy) == at + policy.retry_delay)
  }

  // A check that says nothing about the link doesn't change where it leads.
  claim @redirects == if outcome is :throttled | :inconclusive { old @redirects } else { redirects }

  @checked_at = now
  @inconclusive_in_a_row = if outcome is :throttled | :inconclusive {
    @inconclusive_in_a_row + 1
  } else {
    0
  }

  match outcome {
    :works => self = History { checked_at: now, redirects }
    :moved(target) => self = History { checked_at: now, moved_to: target, redirects }
    :throttled => @times_throttled += 1
    :inconclusive => {}
    :failed(failure) => {
      @times_throttled = 0
      @last_failure = failure
      @redirects = redirects
      if @failed_at.last() is some(previous) and now - previous < policy.retry_delay { return }
      @failed_at = copy (@failed_at + [now]).last_items(policy.failures_needed)
    }
  }
}

pub fn History.finding(self, policy: Policy) -> Finding? {
  // A link is broken or doubtful exactly when its latest failures are enough, and far enough apart.
  claim (result is some(:broken(_) | :doubtful(_)))
    == (@last_failure is not none
      and @failed_at.size >= policy.failures_needed
      and every i in @failed_at.size - policy.failures_needed + 1..@failed_at.size {
        @failed_at[i] - @failed_at[i - 1] >= policy.retry_delay
      })

  // The latest of them decides which. What hosts do only to robots doesn't make a link broken.
  claim if result is some(:broken(failure) | :doubtful(failure)) {
    @last_failure == failure
      and (result is some(:doubtful(_))) == (failure is :status(403 | 999) | :cookie_loop)
  }

  // Three 429s get a link listed, but only as a last resort.
  claim if @times_throttled >= 3 { result is not none }
  claim if result is some(:throttled) { @times_throttled >= 3 and @moved_to is none }

  if @last_failure is some(failure) and @is_confirmed(policy) {
    return if failure.may_spare_visitors() { :doubtful(failure) } else { :broken(failure) }
  }

  if @moved_to is some(target) { return :moved(target) }
  if @times_throttled >= max_throttled { :throttled } else { none }
}

pub fn History.is_failing(self) -> Bool { not @failed_at.is_empty() }

// Whether the checks since `past` mustn't be lost in a crash. A report may show the new finding,
// and checking again wouldn't bring back a check that ended a run of failures or 429s.
pub fn History.is_urgent_after(self, past: History, policy: Policy) -> Bool {
  @finding(policy) != past.finding(policy)
    or (past.is_failing() and not @is_failing())
    or (past.times_throttled > 0 and @times_throttled <= 0)
}

// Whether the failures or the 429s that `past` had are gone.
pub spec fn History.has_cleared(self, past: History) -> Bool {
  (past.failed_at.size > 0 and @failed_at.size == 0)
    or (past.times_throttled > 0 and @times_throttled <= 0)
}

fn History.is_confirmed(self, policy: Policy) -> Bool {
  if @failed_at.size < policy.failures_needed { return false }
  for i in @failed_at.size - policy.failures_needed + 1..@failed_at.size {
    if @failed_at[i] - @failed_at[i - 1] < policy.retry_delay { return false }
  }

  true
}

// A short outage never gets a link reported, however often it's checked meanwhile.
pub proof fn outlasts_an_outage(history: History, policy: Policy, from: Moment, to: Moment) {
  require policy.failures_needed >= 2 and to - from < policy.retry_delay
  require every at in history.failed_at { from <= at <= to }
  claim history.finding(policy) is not some(:broken(_) | :doubtful(_))
}

// Whether the link is waiting for its first check, or for a retry.
pub fn History.is_undecided(self, policy: Policy) -> Bool {
  if @inconclusive_in_a_row > 0 { return @inconclusive_in_a_row < max_inconclusive }
  @checked_at is none or (@last_failure is not none and not @is_confirmed(policy))
}

pub fn History.next_check(self, now: Moment, policy: Policy) -> Moment {
  checked_at = @checked_at else return now
  if not @is_undecided(policy) { return checked_at + policy.recheck_delay }

  // A failure that came too soon to count doesn't put off the retry.
  if @inconclusive_in_a_row == 0 and @failed_at.last() is some(counted_at) {
    return counted_at + policy.retry_delay
  }

  checked_at + policy.retry_delay
}
