// What a checker saves for the next run, and how to tell that a save is out of date.
part of checker

// What a checker has learned, for the next run to go on from.
pub data Progress {
  histories: Map<Link, History> = Map(),
  pauses: Map<Text, Moment> = Map(),
  owed: Set<Link> = Set(),
}

pub Progress is Bytes {
  version = 2
  fn upgrade(take old: ProgressV1) -> Progress { old.upgraded() }
}

pub fn Checker.progress(self, now: Moment) -> Progress {
  // The next run is told of every pause that a host has asked for and is still owed.
  claim pacing.covers(result.pauses, @pacer.visits, now)

  // And of every check that's owed.
  claim every link, _ in @hurries.owed { result.owed.has(link) }

  Progress {
    histories: @histories,
    pauses: @pacer.asked_pauses(now),
    owed: Set.of(@hurries.owed.keys()),
  }
}

// Gives a new checker what an earlier run saved. The two may have been saved at different times.
pub fn Checker.resume(edit self, take known: Sites, progress: Progress, now: Moment) {
  require @histories.is_empty() and @fetching.is_empty()

  // Each saved pause is owed again, as if its host had only just asked for the rest of it.
  claim every host, until in progress.pauses {
    @pacer.visits.has(Visit { host, ended_at: now, pause: until - now })
  }

  // So is each check, to a link that's on a page.
  claim every link in progress.owed { not @sites.has_link(link) or @is_hurried(link, now) }

  @sites = known
  for host, until in progress.pauses { @pacer.finish(host, now, until - now) }
  owed = progress.owed.keys().filter(link => @sites.has_link(link))
  for link in Set.of(@sites.wanted_links() + owed) {
    @book(link, progress.histories.get(link) else History.new(), now)
  }

  @hurry(owed, now)
}

// Whether some link has lost the failures or the 429s that it had in `earlier`.
pub spec fn Checker.has_cleared(self, earlier: Checker) -> Bool {
  any link, history in @histories {
    earlier.histories.get(link) is some(past) and history.has_cleared(past)
  }
}

pub spec fn Checker.has_same_findings(self, earlier: Checker) -> Bool {
  every link: Link { @finding_of(link) == earlier.finding_of(link) }
}

spec fn Checker.finding_of(self, link: Link) -> Finding? {
  if @histories.get(link) is some(history) { history.finding(@policy) } else { none }
}

// Whether a new revision has been made since `earlier` if a link was forgotten, or its history
// changed in any way. A link may be added, if it has no finding.
spec fn Checker.has_noted_any_change(self, earlier: Checker) -> Bool {
  @revision >= earlier.revision
    and (every link, history in earlier.histories {
      @revision > earlier.revision or @histories.get(link) == history
    })
    and every link, history in @histories {
      @revision > earlier.revision
        or earlier.histories.has(link)
        or history.finding(@policy) is none
    }
}

// Whether one has been made if a link was forgotten, was cleared or got another finding. So a
// history may have had other checks without one. No link may be added.
spec fn Checker.has_noted_urgent_changes(self, earlier: Checker) -> Bool {
  @revision >= earlier.revision
    and (every link, _ in earlier.histories {
      @revision > earlier.revision or @histories.has(link)
    })
    and every link, history in @histories {
      earlier.histories.get(link) is some(past)
        and (@revision > earlier.revision
          or (not history.has_cleared(past) and history.finding(@policy) == past.finding(@policy)))
    }
}
