// Decides when each host may be sent its next request. A host has one request at a time, and its
// pause runs from the end of one to the start of the next, so a slow host is asked less often.
import ./links { host_of }

type Lane { waiting: Deque<Text> = Deque(), ready_at: Moment }

// A finished request, and how long its host asked us to stay away.
pub data Visit { host: Text, ended_at: Moment, pause: Duration }

// The request that's next in line, and the time from which it may start.
pub data Turn { host: Text, address: Text, at: Moment }

pub type Pacer {
  pub readonly gap: Duration,
  max_running: Size,
  lanes: Map<Text, Lane> = Map(),
  pub readonly busy: Set<Text> = Set(),
  others_ready_at: Moment,                 // for the hosts that have no lane
  asked_until: Map<Text, Moment> = Map(),  // for the few hosts that have asked for a pause
  pub readonly visits: ProofOnly<List<Visit>> = proof_only([]),
}
  claim @busy.size <= @max_running
  // An address waits at its own host.
  claim every host, lane in @lanes {
    every address in lane.waiting { host_of(address) == host }
  }
  // Idle hosts are forgotten, but never a pause that's owed.
  claim every visit in @visits {
    visit.ended_at + max(@gap, visit.pause)
      <= (@lanes.get(visit.host)?.ready_at else @others_ready_at)
  }
  claim every visit in @visits {
    if visit.pause > 0s {
      @asked_until.get(visit.host) is some(until) and visit.ended_at + visit.pause <= until
    }
  }

// Every host begins with a pause, since an earlier run may have only just visited it.
pub fn Pacer.new(gap: Duration, max_running: Size, now: Moment) -> Pacer {
  Pacer { gap, max_running, others_ready_at: now + gap }
}

pub fn Pacer.add(edit self, address: Str) {
  claim @busy == old @busy and @visits == old @visits

  edit lane = @lanes.get_or_insert(host_of(address), Lane { ready_at: @others_ready_at })
  lane.waiting.push_back(address)
}

// Proposes the host that has been ready for longest. Returns none if nothing can start until a
// request ends or is added.
pub fn Pacer.next_turn(self) -> Turn? {
  claim if result is some(turn) { @is_first_in_line(turn.host, turn.address) }

  if @busy.size >= @max_running { return none }
  var best: Turn? = none
  for host, lane in @lanes {
    if best is some(turn) and turn.at <= lane.ready_at { continue }
    if lane.waiting.first() is some(address) and not @busy.has(host) {
      best = Turn { host, address, at: lane.ready_at }
    }
  }

  best
}

pub spec fn Pacer.is_first_in_line(self, host: Str, address: Str) -> Bool {
  @lanes.get(host) is some(lane) and lane.waiting.size > 0 and lane.waiting[0] == address
}

// Drops a host's first request unsent, which costs the host no pause.
pub fn Pacer.skip(edit self, host: Str) {
  claim @busy == old @busy and @visits == old @visits

  if edit @lanes.get(host) is some(lane) { _ = lane.waiting.pop_front() }
}

// Returns the address to fetch from this host, or none if it's not that host's turn.
pub fn Pacer.start(edit self, host: Str, now: Moment) -> Text? {
  claim if result is some(address) {
    host_of(address) == host and (old self).is_first_in_line(host, address)
  }

  // The host has no other request running, and every pause that it was ever owed is over.
  claim if result is not none {
    not (old @busy).has(host) and every visit in @visits {
      visit.host != host or visit.ended_at + max(@gap, visit.pause) <= now
    }
  }

  claim (result is not none)
    == old (@busy.size < @max_running
      and not @busy.has(host)
      and @lanes.get(host) is some(lane)
      and lane.ready_at <= now
      and not lane.waiting.is_empty())

  claim every name: Text {
    @busy.has(name) == ((old @busy).has(name) or (name == host and result is not none))
  }

  claim @visits == old @visits

  if @busy.size >= @max_running or @busy.has(host) { return none }
  edit lane = @lanes.get(host) else return none
  if now < lane.ready_at { return none }
  address = try lane.waiting.pop_front()
  @busy.add(host)
  address
}

// Notes that a host's request has ended. `pause` is how long the host asked us to stay away.
pub fn Pacer.finish(edit self, host: Str, now: Moment, pause: Duration) {
  claim @visits == old @visits + [Visit { host, ended_at: now, pause }]
  claim every name: Text { @busy.has(name) == ((old @busy).has(name) and name != host) }

  edit lane = @lanes.get_or_insert(host, Lane { ready_at: @others_ready_at })
  lane.ready_at = max(lane.ready_at, now + max(@gap, pause))
  if pause > 0s {
    @asked_until[host] = max(@asked_until.get(host) else now, now + pause)
  }

  @busy.swap_remove(host)
  @visits = proof_only(@visits + [Visit { host, ended_at: now, pause }])

  @lanes.retain((_, other) => now < other.ready_at or not other.waiting.is_empty())
  @others_ready_at = max(@others_ready_at, now)
}

// The hosts that have asked for a pause that isn't over, and until when. Even one that's shorter
// than the gap is here, since the next run may have a shorter gap.
pub fn Pacer.asked_pauses(self, now: Moment) -> Map<Text, Moment> {
  claim covers(result, @visits, now)

  var pauses = Map<Text, Moment>()
  for host, until in @asked_until {
    invariant every name, end in @asked_until {
      _rest.has(name) or end <= now or pauses.get(name) == end
    }

    if until > now { pauses[host] = until }
  }

  pauses
}

// Whether every pause that was asked for in these visits is either over or in `pauses`.
pub spec fn covers(pauses: Map<Text, Moment>, visits: [Visit], now: Moment) -> Bool {
  every visit in visits {
    if visit.pause > 0s {
      visit.ended_at + visit.pause <= max(pauses.get(visit.host) else now, now)
    }
  }
}
