// Decides what to fetch next, and what each reply means for the links that were waiting on it. It
// uses no ports: its caller brings the pages, the replies and the time.
import bytes { Bytes }
import ./documents { Page }
import ./histories { Finding, History, Policy }
import ./hurries { Hurries }
import ./links { Link, host_of }
import ./pacing { Pacer, Visit }
import ./probes { HeldError, Probe }
import ./rechecks { Recheck, Rechecks, Tally }
import ./replies { Reply }
import ./routes { Routes }
import ./schedules { Schedule }
import ./sites { Client, Sites }
import ./trails { Outcome, Trail }
import ./version_1 { ProgressV1 }

// A link that has a history has one check at most. That's booked in `schedule`, or its trail is in
// `queued` or `fetching`, or its error is held for the probe. It has none only after `wind_down`,
// which books no regular recheck. A link that no longer needs a check is forgotten when its turn
// comes.
pub type Checker {
  policy: Policy,
  pacer: Pacer,
  probe: Probe,
  pub readonly sites: Sites = Sites.new(),
  histories: Map<Link, History> = Map(),
  // Where each link leads, going by its history and by any check that's under way.
  routes: Routes = Routes.new(),
  schedule: Schedule = Schedule.new(),
  // The trails that share each address's request.
  queued: Map<Text, List<Trail>> = Map(),
  fetching: Map<Text, List<Trail>> = Map(),
  pub readonly hurries: Hurries = Hurries.new(),
  rechecks: Rechecks = Rechecks.new(),
  is_winding_down: Bool = false,
  // This goes up with each change that has to be saved before any page or report is: a hurry, a
  // forgotten link, a new finding, or a check that clears a link's failures or 429s.
  pub readonly revision: Int = 0,
}
  // No host has two requests at once.
  claim every address, _ in @fetching {
    @pacer.busy.has(host_of(address))
      and every other, _ in @fetching { other == address or host_of(other) != host_of(address) }
  }
  // A trail waits for the address that it has got to, and is given only that address's reply.
  claim are_in_place(@queued) and are_in_place(@fetching)
  // No trail joins a request that has already been sent, since that may have begun before its retry
  // delay was over.
  claim every method {
    every address, trails in old @fetching {
      not @fetching.has(address) or identical(@fetching[address], trails)
    }
  }
  // Nor does an error join a probe that has already been sent, since that may have begun before it.
  claim every method {
    if @probe.address is some(probe) and (old @fetching).has(probe) and @fetching.has(probe) {
      @probe.under_way == old @probe.under_way
    }
  }
  // A held error has a request for the probe to wait on.
  claim @probe.waiting.is_empty() or (@probe.address is some(probe) and @queued.has(probe))
  claim @probe.under_way.is_empty() or (@probe.address is some(probe) and @fetching.has(probe))
  // Any check that's under way began before the next hurry.
  claim have_begun_by(@queued, @hurries.latest) and have_begun_by(@fetching, @hurries.latest)
  claim every error in @probe.waiting { error.trail.began_after <= @hurries.latest }
  claim every error in @probe.under_way { error.trail.began_after <= @hurries.latest }
  // A revision never comes round again, and each hurry makes a new one.
  claim every method {
    @revision >= old @revision
      and (@revision > old @revision or @hurries.latest == old @hurries.latest)
  }
  // No finished request is ever forgotten, and the gap and the probe stay as they were set.
  claim every method {
    (old @pacer.visits).is_prefix_of(@pacer.visits)
      and @pacer.gap == old @pacer.gap
      and @probe.address == old @probe.address
  }

spec fn are_in_place(sharing: Map<Text, List<Trail>>) -> Bool {
  every address, trails in sharing {
    every trail in trails { trail.current.address == address }
  }
}

spec fn have_begun_by(sharing: Map<Text, List<Trail>>, hurry: Int) -> Bool {
  every _, trails in sharing {
    every trail in trails { trail.began_after <= hurry }
  }
}

// Whether a link is owed a check for the latest hurry, and isn't booked for later than `now`.
spec fn Checker.is_hurried(self, link: Link, now: Moment) -> Bool {
  @hurries.owed.get(link) == @hurries.latest and (@schedule.due_at(link) else now) <= now
}

// Whether a link is still owed any check that it was in `earlier`, if it's on a page.
spec fn Checker.still_owes(self, link: Link, earlier: Checker) -> Bool {
  not @sites.has_link(link)
    or not earlier.hurries.owed.has(link)
    or (@hurries.owed.has(link) and @hurries.owed[link] >= earlier.hurries.owed[link])
}

// Whether a check that began after the link's latest hurry is waiting on this request.
spec fn Checker.can_pay(self, link: Link, address: Str) -> Bool {
  @hurries.owed.get(link) is some(hurry)
    and ((@fetching.get(address) is some(trails)
        and any trail in trails { trail.link == link and trail.began_after >= hurry })
      or (address == @probe.address and any error in @probe.under_way {
        error.trail.link == link and error.trail.began_after >= hurry
      }))
}

spec fn is_answered(reply: Reply) -> Bool {
  reply.answer is not :inconclusive | :failed(:fetch_failed(_) | :timed_out)
}

// Whether some link has lost the failures or the 429s that it had in `earlier`.
pub spec fn Checker.has_cleared(self, earlier: Checker) -> Bool {
  any link, history in @histories {
    earlier.histories.get(link) is some(past) and history.has_cleared(past)
  }
}

pub spec fn Checker.has_same_findings(self, earlier: Checker) -> Bool {
  every link: Link { @finding_of(link) == earlier.finding_of(link) }
}

spec fn Checker.finding_of(self, link: Link) -> Finding? {
  if @histories.get(link) is some(history) { history.finding(@policy) } else { none }
}

// Whether a new revision has been made since `earlier` if a link was forgotten, or its history
// changed in any way. A link may be added, if it has no finding.
spec fn Checker.has_noted_any_change(self, earlier: Checker) -> Bool {
  @revision >= earlier.revision
    and (every link, history in earlier.histories {
      @revision > earlier.revision or @histories.get(link) == history
    })
    and every link, history in @histories {
      @revision > earlier.revision
        or earlier.histories.has(link)
        or history.finding(@policy) is none
    }
}

// Whether one has been made if a link was forgotten, was cleared or got another finding. So a
// history may have had other checks without one. No link may be added.
spec fn Checker.has_noted_urgent_changes(self, earlier: Checker) -> Bool {
  @revision >= earlier.revision
    and (every link, _ in earlier.histories {
      @revision > earlier.revision or @histories.has(link)
    })
    and every link, history in @histories {
      earlier.histories.get(link) is some(past)
        and (@revision > earlier.revision
          or (not history.has_cleared(past) and history.finding(@policy) == past.finding(@policy)))
    }
}

pub fn Checker.new(policy: Policy, take pacer: Pacer, take probe: Text? = none) -> Checker {
  Checker { policy, pacer, probe: Probe.new(probe) }
}

// What a checker has learned, for the next run to go on from.
pub data Progress {
  histories: Map<Link, History> = Map(),
  pauses: Map<Text, Moment> = Map(),
  owed: Set<Link> = Set(),
}

pub Progress is Bytes {
  version = 2
  fn upgrade(take old: ProgressV1) -> Progress { old.upgraded() }
}

pub fn Checker.progress(self, now: Moment) -> Progress {
  // The next run is told of every pause that a host has asked for and is still owed.
  claim pacing.covers(result.pauses, @pacer.visits, now)

  // And of every check that's owed.
  claim every link, _ in @hurries.owed { result.owed.has(link) }

  Progress {
    histories: @histories,
    pauses: @pacer.asked_pauses(now),
    owed: Set.of(@hurries.owed.keys()),
  }
}

// Gives a new checker what an earlier run saved. The two may have been saved at different times.
pub fn Checker.resume(edit self, take known: Sites, progress: Progress, now: Moment) {
  require @histories.is_empty() and @fetching.is_empty()

  // Each saved pause is owed again, as if its host had only just asked for the rest of it.
  claim every host, until in progress.pauses {
    @pacer.visits.has(Visit { host, ended_at: now, pause: until - now })
  }

  // So is each check, to a link that's on a page.
  claim every link in progress.owed { not @sites.has_link(link) or @is_hurried(link, now) }

  @sites = known
  for host, until in progress.pauses { @pacer.finish(host, now, until - now) }
  owed = progress.owed.keys().filter(link => @sites.has_link(link))
  for link in Set.of(@sites.wanted_links() + owed) {
    @book(link, progress.histories.get(link) else History.new(), now)
  }

  @hurry(owed, now)
}

// Replaces a page, or removes it if `page` is none.
pub fn Checker.update_page(edit self, client: Client, address: Str, take page: Page?, now: Moment) {
  // The edit always takes effect, and is the only one.
  claim Sites.update.calls.size == 1
  claim @sites.by_client.has(client) and @sites.by_client[client].pages.get(address) == old page
  claim every other: Text {
    other == address
      or @sites.by_client[client].pages.get(other)
        == (old @sites.by_client).get(client)?.pages.get(other)
  }

  // No dismissal begins or ends.
  claim every anyone: Client {
    every link: Link {
      @sites.is_dismissed(anyone, link) == (old @sites).is_dismissed(anyone, link)
    }
  }

  // No owed check is lost, and a change hurries each link that leads to the page, unless it has
  // been dismissed and no other client wants it.
  claim every link: Link { @still_owes(link, old self) }
  claim if documents.is_change((old @sites).page(client, address), old page) {
    any Routes.leading_to(_, changed) returned found {
      changed == address
        and every link in found { @sites.is_set_aside(link) or @is_hurried(link, now) }
    }
  }

  // No link comes to be owed a check if it has been dismissed, and no other client wants it.
  claim every link, hurry in @hurries.owed {
    not @sites.is_set_aside(link) or (old @hurries.owed).get(link) == hurry
  }

  // If what was known of a link is dropped, the caller can tell.
  claim @has_noted_any_change(old self)

  var missed = Set<Link>()
  if page is some(current) {
    @book_new_links(client, current, now)
    missed = current.links.filter(link => @hurries.was_missed(link))
  }

  is_change = documents.is_change(@sites.page(client, address), page)
  dropped = documents.dropped_links(@sites.page(client, address), page)
  @sites.update(client, address, page)
  for link in missed { @catch_up(link, now) }
  if is_change { @note_change(@routes.leading_to(address), now) }
  for link in dropped {
    if @rechecks.is_waiting_on(link) and not @sites.by_client[client].has_link(link) {
      @rechecks.leave_out(client, link)
    }
  }
}

fn Checker.book_new_links(edit self, client: Client, page: Page, now: Moment) {
  claim @has_noted_any_change(old self)

  for link in page.links {
    invariant @has_noted_any_change(old self)

    if not @histories.has(link) and not @sites.is_dismissed(client, link) {
      @book(link, History.new(), now)
    }
  }
}

// Takes the links that lead to a page that has changed.
fn Checker.note_change(edit self, affected: [Link], now: Moment) {
  claim every link in affected { @sites.is_set_aside(link) or @is_hurried(link, now) }
  claim every link: Link { @still_owes(link, old self) }
  claim every link, hurry in @hurries.owed {
    not @sites.is_set_aside(link) or (old @hurries.owed).get(link) == hurry
  }

  claim @has_noted_any_change(old self)

  @hurry(affected.filter(link => not @sites.is_set_aside(link)), now)

  // What's known of the others is out of date, and mustn't reach a client who comes to want them.
  for link in affected {
    if @sites.is_set_aside(link) {
      if @has_begun_check(link) { @hurries.note_missed(link) }
      @forget_if_idle(link)
    }
  }
}

// Whether a link that has a history is past its check's first request. No redirect leads back to a
// link's own address.
fn Checker.has_begun_check(self, link: Link) -> Bool {
  is_in_line = @queued.get(link.address) is some(trails) and trails.any(trail => trail.link == link)
  @schedule.due_at(link) is none and not is_in_line
}

// Gives a link that's wanted again any hurry that it missed while it was set aside.
fn Checker.catch_up(edit self, link: Link, now: Moment) {
  if not @hurries.was_missed(link) or not @sites.wants(link) { return }
  @hurries.clear_missed(link)
  @hurry([link], now)
}

pub fn Checker.dismiss(edit self, client: Client, link: Link) {
  require @sites.by_client.has(client)

  claim every other: Link { @still_owes(other, old self) }

  @sites.dismiss(client, link)
}

pub fn Checker.restore(edit self, client: Client, link: Link, now: Moment) {
  require @sites.by_client.has(client)

  claim every other: Link { @still_owes(other, old self) }
  claim if not (old @sites).is_dismissed(client, link) { identical(self, old self) }

  // If what was known of a link is dropped, the caller can tell that what's saved is out of date.
  claim @has_noted_any_change(old self)

  if not @sites.is_dismissed(client, link) { return }
  @forget_if_idle(link)
  @sites.restore(client, link)
  if @sites.wants(link) and not @histories.has(link) { @book(link, History.new(), now) }
  @catch_up(link, now)
}

pub fn Checker.recheck(edit self, recheck: Recheck, now: Moment) {
  require @sites.by_client.has(recheck.client)

  // A recheck's number is new, so no check that has begun can count for it.
  claim before Rechecks.open(_, hurry) { hurry > old @hurries.latest }
  claim every link: Link { @still_owes(link, old self) }
  claim any Checker.picked_by returned links {
    every link in links { @is_hurried(link, now) }
  }

  picked = @picked_by(recheck)
  @hurry(picked, now)
  @rechecks.open(@hurries.latest, recheck, picked)
}

pub fn Checker.has_answers(self) -> Bool { @rechecks.has_answers() }
pub fn Checker.take_answers(edit self) -> List<Tally> { @rechecks.take_answers() }

fn Checker.picked_by(self, recheck: Recheck) -> List<Link> {
  claim every link in result { not @sites.is_dismissed(recheck.client, link) }

  site = @sites.by_client[recheck.client]
  match recheck.selection {
    :listed =>
      site.wanted_links().keys().filter(link => @histories[link].finding(@policy) is not none)
    :all => site.wanted_links().keys()
    :leading_to(address) => @routes.leading_to(address).filter(link => site.wants(link))
  }
}

// A link that isn't in the schedule has a check that will either serve, or be followed by another.
fn Checker.hurry(edit self, hurried: [Link], now: Moment) {
  claim @hurries.latest == old @hurries.latest + 1
  claim every link in hurried { @is_hurried(link, now) }
  claim every link: Link {
    hurried.has(link) or @hurries.owed.get(link) == (old @hurries.owed).get(link)
  }

  @hurries.add(hurried)
  @revision += 1
  for link in hurried {
    if @schedule.due_at(link) is some(at) and at > now { @schedule.book(link, now) }
  }
}

fn Checker.book(edit self, link: Link, take history: History, now: Moment) {
  @schedule.book(link, if @hurries.owes(link) { now } else { history.next_check(now, @policy) })
  @remember(link, history)
}

fn Checker.remember(edit self, link: Link, take history: History) {
  @routes.set(link, history.redirects)
  @histories[link] = history
}

// A dismissal stops a link's checks, apart from one that it's already owed.
fn Checker.needs_check(self, link: Link) -> Bool {
  @sites.wants(link) or (@hurries.owes(link) and @sites.has_link(link))
}

fn Checker.forget(edit self, link: Link) {
  proved require not @needs_check(link)

  // If a crash brought its history back after a fresh start, an old success would stand in for the
  // first check, and old failures could join up with new ones.
  if @histories.swap_remove(link) is not none { @revision += 1 }
  @routes.remove(link)
  @hurries.forget(link)
}

// Forgets a link ahead of its turn, if it needs no check and has none waiting or under way.
fn Checker.forget_if_idle(edit self, link: Link) {
  claim @has_noted_any_change(old self)
  claim @still_owes(link, old self)
  claim not @hurries.owed.has(link) or @hurries.owed.get(link) == (old @hurries.owed).get(link)
  claim every other: Link {
    other == link
      or (@hurries.owed.get(other) == (old @hurries.owed).get(other)
        and @schedule.due_at(other) == (old @schedule).due_at(other))
  }

  if @needs_check(link) or @schedule.due_at(link) is none { return }
  @schedule.cancel(link)
  @forget(link)
}

// Returns an address that may be fetched now, if there is one. Pass its reply to `finish_request`.
pub fn Checker.start_request(edit self, now: Moment) -> Text? {
  // No address gets out without the pacer's leave.
  claim if result is some(address) {
    any Pacer.start(_, _, _) returned allowed { allowed == address }
  }

  // The address's own host has no request running, and by now it has had every pause it was owed.
  claim if result is some(address) {
    (every running, _ in old @fetching { host_of(running) != host_of(address) })
      and every visit in @pacer.visits {
        visit.host != host_of(address) or visit.ended_at + max(@pacer.gap, visit.pause) <= now
      }
  }

  // Nothing is asked for unless a link waits on it, or it's the probe and an error does.
  claim if result is some(address) {
    @fetching[address].size > 0 or (address == @probe.address and @probe.under_way.size > 0)
  }

  // Each of those links is wanted by a client who hasn't dismissed it, or is owed a check.
  claim if result is some(address) {
    (every trail in @fetching[address] {
      @sites.wants(trail.link) or @hurries.owed.has(trail.link)
    })
      and (address != @probe.address or every error in @probe.under_way {
        @sites.wants(error.trail.link) or @hurries.owed.has(error.trail.link)
      })
  }

  // It counts as running from now on.
  claim every address: Text {
    @fetching.has(address) == ((old @fetching).has(address) or result == address)
  }

  // No owed check is lost.
  claim every link: Link { @still_owes(link, old self) }

  // If what was known of a link is dropped, the caller can tell.
  claim @has_noted_any_change(old self)

  @begin_due_checks(now)
  while @pacer.next_turn() is some(turn) and turn.at <= now {
    invariant @has_noted_any_change(old self)

    var trails = @take_needed_trails(turn.address)
    errors = @take_needed_errors(turn.address)
    @queued.swap_remove(turn.address)
    if trails.is_empty() and errors.is_empty() {
      @pacer.skip(turn.host)
      continue
    }

    if turn.address == @probe.address { @probe.start(errors) }
    for edit trail in trails { trail.note_request(@hurries.latest) }
    @fetching[turn.address] = trails
    return @pacer.start(turn.host, now) else panic("the pacer allows the turn that it proposed")
  }

  none
}

// Takes the trails that wait on this address. Those whose links need no check are left out, and the
// links are forgotten.
fn Checker.take_needed_trails(edit self, address: Str) -> List<Trail> {
  claim @has_noted_any_change(old self)
  claim every link: Link {
    not @sites.has_link(link) or @hurries.owed.get(link) == (old @hurries.owed).get(link)
  }

  var needed = List<Trail>()
  for trail in take replace(edit @queued[address], []) {
    if @needs_check(trail.link) { needed.push(trail) } else { @forget(trail.link) }
  }

  needed
}

// Does the same for the errors that wait on this address, if it's the probe's.
fn Checker.take_needed_errors(edit self, address: Str) -> List<HeldError> {
  claim @has_noted_any_change(old self)
  claim every link: Link {
    not @sites.has_link(link) or @hurries.owed.get(link) == (old @hurries.owed).get(link)
  }

  if address != @probe.address { return [] }
  var needed = List<HeldError>()
  for error in take @probe.take_waiting() {
    if @needs_check(error.trail.link) { needed.push(error) } else { @forget(error.trail.link) }
  }

  needed
}

fn Checker.begin_due_checks(edit self, now: Moment) {
  claim identical(@fetching, old @fetching)

  while @schedule.take_due(now) is some(link) { @enqueue(Trail.new(link)) }
}

// Every hop comes through here, whether it's a link's first or a redirect's.
fn Checker.enqueue(edit self, take trail: Trail) {
  proved require trail.began_after <= @hurries.latest

  address = copy trail.current.address
  @routes.add(trail.link, address)
  if not @queued.has(address) { @pacer.add(address) }
  @queued.get_or_insert(address, []).push(trail)
}

// The probe waits its turn like any other address. It has no trail of its own to follow a redirect.
fn Checker.hold(edit self, take error: HeldError) {
  proved require error.trail.began_after <= @hurries.latest

  probe = copy @probe.address else panic("an error is held only if there's a probe")
  if not @queued.has(probe) {
    @pacer.add(probe)
    @queued[probe] = []
  }

  @probe.hold(error)
}

// Returns the links whose checks turned out to be inconclusive, since the probe wasn't answered.
pub fn Checker.finish_request(edit self, address: Str, reply: Reply, now: Moment) -> List<Link> {
  // Each hop is charged to its own host, from the time that it ended, and frees no other request.
  claim @pacer.visits
    == old @pacer.visits + [Visit { host: host_of(address), ended_at: now, pause: reply.pause }]
  claim every other: Text {
    @fetching.has(other) == ((old @fetching).has(other) and other != address)
  }

  // A link's history is told just what its trail made of this reply, and when. Or else this is the
  // probe's reply, and it settles an error that was already waiting when that request began.
  claim before Trail.advance(_, answer) { identical(answer, reply.answer) }
  claim before History.record(_, outcome, at, policy) {
    policy == old @policy
      and ((last Trail.advance returned some(outcome) and at == now)
        or (address == old @probe.address and any error in old @probe.under_way {
          at == error.at
            and outcome == if is_answered(reply) { :failed(error.failure) } else { :inconclusive }
        }))
  }

  // With a probe, a fetch error or a timeout counts only when the probe has just been answered.
  claim before History.record(_, outcome, at) {
    if old @probe.address is some(probe) and outcome is :failed(:fetch_failed(_) | :timed_out) {
      address == probe and is_answered(reply) and any error in old @probe.under_way {
        at == error.at and outcome == :failed(error.failure)
      }
    }
  }

  // However a link's failures or 429s come to be cleared, the caller can tell.
  claim if @has_cleared(old self) { @revision > old @revision }

  // So it can if a link is forgotten, or gets another finding.
  claim @has_noted_urgent_changes(old self)

  // A check that goes on remembers this hop and every earlier one, so it can't go round for ever.
  claim before Checker.enqueue(_, next) {
    any trail in (old @fetching)[address] {
      next.link == trail.link
        and next.began_after == trail.began_after
        and next.visited == trail.visited + [trail.current.address]
    }
  }

  // No owed check is lost, unless one has just ended that began after the link's latest hurry.
  claim every link: Link {
    @still_owes(link, old self) or (old self).can_pay(link, address)
  }

  // A check is counted, and pays what its link is owed, only as of when its own trail began.
  claim before Checker.conclude(_, ended) {
    (any trail in (old @fetching)[address] {
      trail.link == ended.link and trail.began_after == ended.began_after
    }) or any error in old @probe.under_way { error.trail == ended }
  }

  @pacer.finish(host_of(address), now, reply.pause)
  trails = @fetching.swap_remove(address) else panic("only a started request is finished")
  probed = @probe.finish(address)
  is_online = reply.answer.is_from_a_host()
  for error in probed {
    invariant @has_noted_urgent_changes(old self)
    invariant every link: Link {
      @still_owes(link, old self) or (old self).can_pay(link, address)
    }

    @conclude(error.trail, error.outcome(is_online), error.at)
  }

  for waiting in take trails {
    invariant @has_noted_urgent_changes(old self)
    invariant every link: Link {
      @still_owes(link, old self) or (old self).can_pay(link, address)
    }

    var trail = waiting
    match trail.advance(reply.answer) {
      some(:failed(failure)) if @probe.must_confirm(failure) =>
        @hold(HeldError { trail, failure, at: now })
      some(outcome) => @conclude(trail, outcome, now)
      none => @enqueue(trail)
    }
  }

  if is_online { [] } else { probed.map(error => error.trail.link) }
}

fn Checker.conclude(edit self, trail: Trail, outcome: Outcome, ended_at: Moment) {
  claim @has_noted_urgent_changes(old self)

  // Only a check that began after a link's latest hurry pays for it. Otherwise another follows.
  claim every other: Link { other == trail.link or @still_owes(other, old self) }
  claim if (old @hurries.owed).get(trail.link) is some(hurry)
      and hurry > trail.began_after
      and @sites.has_link(trail.link) {
    @hurries.owed.get(trail.link) == hurry and @schedule.due_at(trail.link) == ended_at
  }

  claim before Rechecks.count(_, checked, began_after, found) {
    checked == trail.link and began_after == trail.began_after and found == outcome
  }

  link = trail.link
  if not @needs_check(link) { return @forget(link) }

  past = @histories.get(link) else panic("a link that's being checked has a history")
  var history = past
  history.record(outcome, ended_at, @policy, trail.redirects())
  if history.is_urgent_after(past, @policy) { @revision += 1 }
  @rechecks.count(link, trail.began_after, outcome)
  @hurries.settle(link, trail.began_after)
  if not @needs_check(link) {
    @forget(link)
  } else if @is_winding_down and not history.is_undecided(@policy) and not @hurries.owes(link) {
    @remember(link, history)
  } else {
    @book(link, history, ended_at)
  }
}

// When there may next be a request to start, if no page or reply comes first.
pub fn Checker.next_wake(self) -> Moment? {
  [@schedule.first_due_at(), @pacer.next_turn()?.at].filter_map(at => at).min()
}

// Call this when no more pages will come. The checks that are due or owed and the retries go on,
// but no regular recheck is booked, so the work ends.
pub fn Checker.wind_down(edit self, now: Moment) {
  @is_winding_down = true
  @begin_due_checks(now)
  @schedule.retain(link => @sites.wants(link) and @histories[link].is_undecided(@policy))
}

// A request that's in line only for links that need no check would be skipped, so it isn't waited
// for.
pub fn Checker.is_finished(self) -> Bool {
  @is_winding_down
    and @schedule.is_empty()
    and @fetching.is_empty()
    and not @probe.waiting.any(error => @needs_check(error.trail.link))
    and not @queued.any((_, trails) => trails.any(trail => @needs_check(trail.link)))
}

pub fn Checker.findings(self) -> Map<Link, Finding> {
  // No verdict comes from anywhere but the link's own history.
  claim every link, finding in result {
    @histories.get(link) is some(history) and history.finding(@policy) == finding
  }

  // No verdict is lost.
  claim every link, history in @histories { result.get(link) == history.finding(@policy) }

  var found = Map<Link, Finding>()
  for link, history in @histories {
    if history.finding(@policy) is some(finding) { found[link] = finding }
  }

  found
}
