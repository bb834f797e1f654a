// Takes in pages and rechecks, and hurries the links that they ask to have checked.
part of checker

// Whether a link is owed a check for the latest hurry, and isn't booked for later than `now`.
spec fn Checker.is_hurried(self, link: Link, now: Moment) -> Bool {
  @hurries.owed.get(link) == @hurries.latest and (@schedule.due_at(link) else now) <= now
}

// Whether a link is still owed any check that it was in `earlier`, if it's on a page.
spec fn Checker.still_owes(self, link: Link, earlier: Checker) -> Bool {
  not @sites.has_link(link)
    or not earlier.hurries.owed.has(link)
    or (@hurries.owed.has(link) and @hurries.owed[link] >= earlier.hurries.owed[link])
}

// Replaces a page, or removes it if `page` is none.
pub fn Checker.update_page(edit self, client: Client, address: Str, take page: Page?, now: Moment) {
  // The edit always takes effect, and is the only one.
  claim Sites.update.calls.size == 1
  claim @sites.by_client.has(client) and @sites.by_client[client].pages.get(address) == old page
  claim every other: Text {
    other == address
      or @sites.by_client[client].pages.get(other)
        == (old @sites.by_client).get(client)?.pages.get(other)
  }

  // No dismissal begins or ends.
  claim every anyone: Client {
    every link: Link {
      @sites.is_dismissed(anyone, link) == (old @sites).is_dismissed(anyone, link)
    }
  }

  // No owed check is lost, and a change hurries each link that leads to the page, unless it has
  // been dismissed and no other client wants it.
  claim every link: Link { @still_owes(link, old self) }
  claim if documents.is_change((old @sites).page(client, address), old page) {
    any Routes.leading_to(_, changed) returned found {
      changed == address
        and every link in found { @sites.is_set_aside(link) or @is_hurried(link, now) }
    }
  }

  // No link comes to be owed a check if it has been dismissed, and no other client wants it.
  claim every link, hurry in @hurries.owed {
    not @sites.is_set_aside(link) or (old @hurries.owed).get(link) == hurry
  }

  // If what was known of a link is dropped, the caller can tell.
  claim @has_noted_any_change(old self)
  claim @has_same_findings(old self) or @revision > old @revision

  var missed = Set<Link>()
  if page is some(current) {
    @book_new_links(client, current, now)
    missed = current.links.filter(link => @hurries.was_missed(link))
  }

  is_change = documents.is_change(@sites.page(client, address), page)
  dropped = documents.dropped_links(@sites.page(client, address), page)
  @sites.update(client, address, page)
  for link in missed { @catch_up(link, now) }
  if is_change { @note_change(@routes.leading_to(address), now) }
  for link in dropped {
    if @rechecks.is_waiting_on(link) and not @sites.by_client[client].has_link(link) {
      @rechecks.leave_out(client, link)
    }
  }
}

fn Checker.book_new_links(edit self, client: Client, page: Page, now: Moment) {
  claim @has_noted_any_change(old self)

  for link in page.links {
    invariant @has_noted_any_change(old self)

    if not @histories.has(link) and not @sites.is_dismissed(client, link) {
      @book(link, History.new(), now)
    }
  }
}

// Takes the links that lead to a page that has changed.
fn Checker.note_change(edit self, affected: [Link], now: Moment) {
  claim every link in affected { @sites.is_set_aside(link) or @is_hurried(link, now) }
  claim every link: Link { @still_owes(link, old self) }
  claim every link, hurry in @hurries.owed {
    not @sites.is_set_aside(link) or (old @hurries.owed).get(link) == hurry
  }

  claim @has_noted_any_change(old self)

  @hurry(affected.filter(link => not @sites.is_set_aside(link)), now)

  // What's known of the others is out of date, and mustn't reach a client who comes to want them.
  for link in affected {
    if @sites.is_set_aside(link) {
      if @has_begun_check(link) { @hurries.note_missed(link) }
      @forget_if_idle(link)
    }
  }
}

pub fn Checker.recheck(edit self, recheck: Recheck, now: Moment) {
  require @sites.by_client.has(recheck.client)

  // A recheck's number is new, so no check that has begun can count for it.
  claim before Rechecks.open(_, hurry) { hurry > old @hurries.latest }
  claim every link: Link { @still_owes(link, old self) }
  claim any Checker.picked_by returned links {
    every link in links { @is_hurried(link, now) }
  }

  picked = @picked_by(recheck)
  @hurry(picked, now)
  @rechecks.open(@hurries.latest, recheck, picked)
}

pub fn Checker.has_answers(self) -> Bool { @rechecks.has_answers() }
pub fn Checker.take_answers(edit self) -> List<Tally> { @rechecks.take_answers() }

fn Checker.picked_by(self, recheck: Recheck) -> List<Link> {
  claim every link in result { not @sites.is_dismissed(recheck.client, link) }

  site = @sites.by_client[recheck.client]
  match recheck.selection {
    :listed =>
      site.wanted_links().keys().filter(link => @histories[link].finding(@policy) is not none)
    :all => site.wanted_links().keys()
    :leading_to(address) => @routes.leading_to(address).filter(link => site.wants(link))
  }
}

// A link that isn't in the schedule has a check that will either serve, or be followed by another.
fn Checker.hurry(edit self, hurried: [Link], now: Moment) {
  claim @hurries.latest == old @hurries.latest + 1
  claim every link in hurried { @is_hurried(link, now) }
  claim every link: Link {
    hurried.has(link) or @hurries.owed.get(link) == (old @hurries.owed).get(link)
  }

  @hurries.add(hurried)
  @revision += 1
  for link in hurried {
    if @schedule.due_at(link) is some(at) and at > now { @schedule.book(link, now) }
  }
}
