// Takes a due check through its requests, and any wait for the probe, to its outcome.
part of checker

// Whether a check that began after the link's latest hurry is waiting on this request.
spec fn Checker.can_pay(self, link: Link, address: Str) -> Bool {
  @hurries.owed.get(link) is some(hurry)
    and ((@fetching.get(address) is some(trails)
        and any trail in trails { trail.link == link and trail.began_after >= hurry })
      or (address == @probe.address and any error in @probe.under_way {
        error.trail.link == link and error.trail.began_after >= hurry
      }))
}

// Whether a client wants the link, or it's on a page and is owed a check.
spec fn Checker.may_ask_for(self, link: Link) -> Bool {
  @sites.wants(link) or (@hurries.owed.has(link) and @sites.has_link(link))
}

spec fn is_answered(reply: Reply) -> Bool {
  reply.answer is not :inconclusive | :failed(:fetch_failed(_) | :timed_out)
}

// Returns an address that may be fetched now, if there is one. Pass its reply to `finish_request`.
pub fn Checker.start_request(edit self, now: Moment) -> Text? {
  // No address gets out without the pacer's leave.
  claim if result is some(address) {
    any Pacer.start(_, _, _) returned allowed { allowed == address }
  }

  // The address's own host has no request running, and by now it has had every pause it was owed.
  claim if result is some(address) {
    (every running, _ in old @fetching { host_of(running) != host_of(address) })
      and every visit in @pacer.visits {
        visit.host != host_of(address) or visit.ended_at + max(@pacer.gap, visit.pause) <= now
      }
  }

  // Nothing is asked for unless a link waits on it, or it's the probe and an error does.
  claim if result is some(address) {
    @fetching[address].size > 0 or (address == @probe.address and @probe.under_way.size > 0)
  }

  // Each of those links is wanted by a client who hasn't dismissed it, or is owed a check.
  claim if result is some(address) {
    (every trail in @fetching[address] {
      @sites.wants(trail.link) or @hurries.owed.has(trail.link)
    })
      and (address != @probe.address or every error in @probe.under_way {
        @sites.wants(error.trail.link) or @hurries.owed.has(error.trail.link)
      })
  }

  // It counts as running from now on.
  claim every address: Text {
    @fetching.has(address) == ((old @fetching).has(address) or result == address)
  }

  // No owed check is lost.
  claim every link: Link { @still_owes(link, old self) }

  // If what was known of a link is dropped, the caller can tell.
  claim @has_noted_any_change(old self)

  @begin_due_checks(now)
  while @pacer.next_turn() is some(turn) and turn.at <= now {
    invariant @has_noted_any_change(old self)

    var trails = @take_needed_trails(turn.address)
    errors = @take_needed_errors(turn.address)
    @queued.swap_remove(turn.address)
    if trails.is_empty() and errors.is_empty() {
      @pacer.skip(turn.host)
      continue
    }

    if turn.address == @probe.address { @probe.start(errors) }
    for edit trail in trails { trail.note_request(@hurries.latest) }
    @fetching[turn.address] = trails
    return @pacer.start(turn.host, now) else panic("the pacer allows the turn that it proposed")
  }

  none
}

// Takes the trails that wait on this address. Those whose links need no check are left out, and the
// links are forgotten.
fn Checker.take_needed_trails(edit self, address: Str) -> List<Trail> {
  claim every trail in result {
    trail.current.address == address
      and trail.began_after <= @hurries.latest
      and @may_ask_for(trail.link)
  }

  claim @has_noted_any_change(old self)
  claim every link: Link {
    not @sites.has_link(link) or @hurries.owed.get(link) == (old @hurries.owed).get(link)
  }

  var needed = List<Trail>()
  for trail in take replace(edit @queued[address], []) {
    invariant every kept in needed {
      kept.current.address == address
        and kept.began_after <= @hurries.latest
        and @may_ask_for(kept.link)
    }

    if @needs_check(trail.link) { needed.push(trail) } else { @forget(trail.link) }
  }

  needed
}

// Does the same for the errors that wait on this address, if it's the probe's.
fn Checker.take_needed_errors(edit self, address: Str) -> List<HeldError> {
  claim every error in result {
    address == @probe.address
      and error.trail.began_after <= @hurries.latest
      and @may_ask_for(error.trail.link)
  }

  claim if address == @probe.address { @probe.waiting.is_empty() }
  claim @has_noted_any_change(old self)
  claim every link: Link {
    not @sites.has_link(link) or @hurries.owed.get(link) == (old @hurries.owed).get(link)
  }

  if address != @probe.address { return [] }
  var needed = List<HeldError>()
  for error in take @probe.take_waiting() {
    invariant every kept in needed {
      kept.trail.began_after <= @hurries.latest and @may_ask_for(kept.trail.link)
    }

    if @needs_check(error.trail.link) { needed.push(error) } else { @forget(error.trail.link) }
  }

  needed
}

fn Checker.begin_due_checks(edit self, now: Moment) {
  claim identical(@fetching, old @fetching)

  while @schedule.take_due(now) is some(link) { @enqueue(Trail.new(link)) }
}

// Every hop comes through here, whether it's a link's first or a redirect's.
fn Checker.enqueue(edit self, take trail: Trail) {
  proved require trail.began_after <= @hurries.latest

  address = copy trail.current.address
  @routes.add(trail.link, address)
  if not @queued.has(address) { @pacer.add(address) }
  @queued.get_or_insert(address, []).push(trail)
}

// The probe waits its turn like any other address. It has no trail of its own to follow a redirect.
fn Checker.hold(edit self, take error: HeldError) {
  proved require error.trail.began_after <= @hurries.latest

  probe = copy @probe.address else panic("an error is held only if there's a probe")
  if not @queued.has(probe) {
    @pacer.add(probe)
    @queued[probe] = []
  }

  @probe.hold(error)
}

// Returns the links whose checks turned out to be inconclusive, since the probe wasn't answered.
pub fn Checker.finish_request(edit self, address: Str, reply: Reply, now: Moment) -> List<Link> {
  // Each hop is charged to its own host, from the time that it ended, and frees no other request.
  claim @pacer.visits
    == old @pacer.visits + [Visit { host: host_of(address), ended_at: now, pause: reply.pause }]
  claim every other: Text {
    @fetching.has(other) == ((old @fetching).has(other) and other != address)
  }

  // A link's history is told just what its trail made of this reply, and when. Or else this is the
  // probe's reply, and it settles an error that was already waiting when that request began.
  claim before Trail.advance(_, answer) { identical(answer, reply.answer) }
  claim before History.record(_, outcome, at, policy) {
    policy == old @policy
      and ((last Trail.advance returned some(outcome) and at == now)
        or (address == old @probe.address and any error in old @probe.under_way {
          at == error.at
            and outcome == if is_answered(reply) { :failed(error.failure) } else { :inconclusive }
        }))
  }

  // With a probe, a fetch error or a timeout counts only when the probe has just been answered.
  claim before History.record(_, outcome, at) {
    if old @probe.address is some(probe) and outcome is :failed(:fetch_failed(_) | :timed_out) {
      address == probe and is_answered(reply) and any error in old @probe.under_way {
        at == error.at and outcome == :failed(error.failure)
      }
    }
  }

  // However a link's failures or 429s come to be cleared, the caller can tell.
  claim if @has_cleared(old self) { @revision > old @revision }

  // So it can if a link is forgotten, or gets another finding.
  claim @has_noted_urgent_changes(old self)

  // A check that goes on remembers this hop and every earlier one, so it can't go round for ever.
  claim before Checker.enqueue(_, next) {
    any trail in (old @fetching)[address] {
      next.link == trail.link
        and next.began_after == trail.began_after
        and next.visited == trail.visited + [trail.current.address]
    }
  }

  // No owed check is lost, unless one has just ended that began after the link's latest hurry.
  claim every link: Link {
    @still_owes(link, old self) or (old self).can_pay(link, address)
  }

  // A check is counted, and pays what its link is owed, only as of when its own trail began.
  claim before Checker.conclude(_, ended) {
    (any trail in (old @fetching)[address] {
      trail.link == ended.link and trail.began_after == ended.began_after
    }) or any error in old @probe.under_way { error.trail == ended }
  }

  @pacer.finish(host_of(address), now, reply.pause)
  trails = @fetching.swap_remove(address) else panic("only a started request is finished")
  probed = @probe.finish(address)
  is_online = reply.answer.is_from_a_host()
  for error in probed {
    invariant @has_noted_urgent_changes(old self)
    invariant every link: Link {
      @still_owes(link, old self) or (old self).can_pay(link, address)
    }

    @conclude(error.trail, error.outcome(is_online), error.at)
  }

  for waiting in take trails {
    invariant @has_noted_urgent_changes(old self)
    invariant every link: Link {
      @still_owes(link, old self) or (old self).can_pay(link, address)
    }

    var trail = waiting
    match trail.advance(reply.answer) {
      some(:failed(failure)) if @probe.must_confirm(failure) =>
        @hold(HeldError { trail, failure, at: now })
      some(outcome) => @conclude(trail, outcome, now)
      none => @enqueue(trail)
    }
  }

  if is_online { [] } else { probed.map(error => error.trail.link) }
}

fn Checker.conclude(edit self, trail: Trail, outcome: Outcome, ended_at: Moment) {
  claim @has_noted_urgent_changes(old self)

  // Only a check that began after a link's latest hurry pays for it. Otherwise another follows.
  claim every other: Link { other == trail.link or @still_owes(other, old self) }
  claim if (old @hurries.owed).get(trail.link) is some(hurry)
      and hurry > trail.began_after
      and @sites.has_link(trail.link) {
    @hurries.owed.get(trail.link) == hurry and @schedule.due_at(trail.link) == ended_at
  }

  claim before Rechecks.count(_, checked, began_after, found) {
    checked == trail.link and began_after == trail.began_after and found == outcome
  }

  link = trail.link
  if not @needs_check(link) { return @forget(link) }

  past = @histories.get(link) else panic("a link that's being checked has a history")
  var history = past
  history.record(outcome, ended_at, @policy, trail.redirects())
  if history.is_urgent_after(past, @policy) { @revision += 1 }
  @rechecks.count(link, trail.began_after, outcome)
  @hurries.settle(link, trail.began_after)
  if not @needs_check(link) {
    @forget(link)
  } else if @is_winding_down and not history.is_undecided(@policy) and not @hurries.owes(link) {
    @remember(link, history)
  } else {
    @book(link, history, ended_at)
  }
}
