// Decides what to fetch next, and what each reply means for the links that were waiting on it. It
// uses no ports: its caller brings the lines, the replies and the time.
//
// This file has the checker's state, and books each link's next check. Its parts have the rest.
part checker/dismissing, checker/hurrying, checker/requests, checker/saving

import bytes { Bytes }
import ./documents { Page }
import ./histories { Finding, History, Policy }
import ./hurries { Hurries }
import ./links { Link, host_of }
import ./pacing { Pacer, Visit }
import ./probes { HeldError, Probe }
import ./rechecks { Recheck, Rechecks, Tally }
import ./replies { Reply }
import ./routes { Routes }
import ./schedules { Schedule }
import ./sites { Client, Sites }
import ./trails { Outcome, Trail }
import ./version_1 { ProgressV1 }

// A link that has a history has one check at most. That's booked in `schedule`, or its trail is in
// `queued` or `fetching`, or its error is held for the probe. It has none only after `wind_down`,
// which books no regular recheck. A link that no longer needs a check is forgotten when its turn
// comes.
pub type Checker {
  policy: Policy,
  pacer: Pacer,
  probe: Probe,
  pub readonly sites: Sites = Sites.new(),
  histories: Map<Link, History> = Map(),
  // Where each link leads, going by its history and by any check that's under way.
  routes: Routes = Routes.new(),
  schedule: Schedule = Schedule.new(),
  // The trails that share each address's request.
  queued: Map<Text, List<Trail>> = Map(),
  fetching: Map<Text, List<Trail>> = Map(),
  pub readonly hurries: Hurries = Hurries.new(),
  rechecks: Rechecks = Rechecks.new(),
  is_winding_down: Bool = false,
  // This goes up with each change that has to be saved before any page or report is: a hurry, a
  // forgotten link, a new finding, or a check that clears a link's failures or 429s.
  pub readonly revision: Int = 0,
}
  // No host has two requests at once.
  claim every address, _ in @fetching {
    @pacer.busy.has(host_of(address))
      and every other, _ in @fetching { other == address or host_of(other) != host_of(address) }
  }
  // A trail waits for the address that it has got to, and is given only that address's reply.
  claim are_in_place(@queued) and are_in_place(@fetching)
  // No trail joins a request that has already been sent, since that may have begun before its retry
  // delay was over.
  claim every method {
    every address, trails in old @fetching {
      not @fetching.has(address) or identical(@fetching[address], trails)
    }
  }
  // Nor does an error join a probe that has already been sent, since that may have begun before it.
  claim every method {
    if @probe.address is some(probe) and (old @fetching).has(probe) and @fetching.has(probe) {
      @probe.under_way == old @probe.under_way
    }
  }
  // A held error has a request for the probe to wait on.
  claim @probe.waiting.is_empty() or (@probe.address is some(probe) and @queued.has(probe))
  claim @probe.under_way.is_empty() or (@probe.address is some(probe) and @fetching.has(probe))
  // Any check that's under way began before the next hurry.
  claim have_begun_by(@queued, @hurries.latest) and have_begun_by(@fetching, @hurries.latest)
  claim every error in @probe.waiting { error.trail.began_after <= @hurries.latest }
  claim every error in @probe.under_way { error.trail.began_after <= @hurries.latest }
  // A revision never comes round again, and each hurry makes a new one.
  claim every method {
    @revision >= old @revision
      and (@revision > old @revision or @hurries.latest == old @hurries.latest)
  }
  // No finished request is ever forgotten, and the gap and the probe stay as they were set.
  claim every method {
    (old @pacer.visits).is_prefix_of(@pacer.visits)
      and @pacer.gap == old @pacer.gap
      and @probe.address == old @probe.address
  }

spec fn are_in_place(sharing: Map<Text, List<Trail>>) -> Bool {
  every address, trails in sharing {
    every trail in trails { trail.current.address == address }
  }
}

spec fn have_begun_by(sharing: Map<Text, List<Trail>>, hurry: Int) -> Bool {
  every _, trails in sharing {
    every trail in trails { trail.began_after <= hurry }
  }
}

pub fn Checker.new(policy: Policy, take pacer: Pacer, take probe: Text? = none) -> Checker {
  Checker { policy, pacer, probe: Probe.new(probe) }
}

fn Checker.book(edit self, link: Link, take history: History, now: Moment) {
  @schedule.book(link, if @hurries.owes(link) { now } else { history.next_check(now, @policy) })
  @remember(link, history)
}

fn Checker.remember(edit self, link: Link, take history: History) {
  @routes.set(link, history.redirects)
  @histories[link] = history
}

// A dismissal stops a link's checks, apart from one that it's already owed.
fn Checker.needs_check(self, link: Link) -> Bool {
  @sites.wants(link) or (@hurries.owes(link) and @sites.has_link(link))
}

fn Checker.forget(edit self, link: Link) {
  proved require not @needs_check(link)

  // If a crash brought its history back after a fresh start, an old success would stand in for the
  // first check, and old failures could join up with new ones.
  if @histories.swap_remove(link) is not none { @revision += 1 }
  @routes.remove(link)
  @hurries.forget(link)
}

// When there may next be a request to start, if no page or reply comes first.
pub fn Checker.next_wake(self) -> Moment? {
  [@schedule.first_due_at(), @pacer.next_turn()?.at].filter_map(at => at).min()
}

// Call this when no more pages will come. The checks that are due or owed and the retries go on,
// but no regular recheck is booked, so the work ends.
pub fn Checker.wind_down(edit self, now: Moment) {
  @is_winding_down = true
  @begin_due_checks(now)
  @schedule.retain(link => @sites.wants(link) and @histories[link].is_undecided(@policy))
}

// A request that's in line only for links that need no check would be skipped, so it isn't waited
// for.
pub fn Checker.is_finished(self) -> Bool {
  @is_winding_down
    and @schedule.is_empty()
    and @fetching.is_empty()
    and not @probe.waiting.any(error => @needs_check(error.trail.link))
    and not @queued.any((_, trails) => trails.any(trail => @needs_check(trail.link)))
}

pub fn Checker.findings(self) -> Map<Link, Finding> {
  // No verdict comes from anywhere but the link's own history.
  claim every link, finding in result {
    @histories.get(link) is some(history) and history.finding(@policy) == finding
  }

  // No verdict is lost.
  claim every link, history in @histories { result.get(link) == history.finding(@policy) }

  var found = Map<Link, Finding>()
  for link, history in @histories {
    if history.finding(@policy) is some(finding) { found[link] = finding }
  }

  found
}
