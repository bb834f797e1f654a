// Sets a link aside while it's dismissed, and brings it back when a client wants it again.
part of checker

pub fn Checker.dismiss(edit self, client: Client, link: Link) {
  require @sites.by_client.has(client)

  claim every other: Link { @still_owes(other, old self) }

  @sites.dismiss(client, link)
}

pub fn Checker.restore(edit self, client: Client, link: Link, now: Moment) {
  require @sites.by_client.has(client)

  claim every other: Link { @still_owes(other, old self) }
  claim if not (old @sites).is_dismissed(client, link) { identical(self, old self) }

  // If what was known of a link is dropped, the caller can tell that what's saved is out of date.
  claim @has_noted_any_change(old self)

  if not @sites.is_dismissed(client, link) { return }
  @forget_if_idle(link)
  @sites.restore(client, link)
  if @sites.wants(link) and not @histories.has(link) { @book(link, History.new(), now) }
  @catch_up(link, now)
}

// Gives a link that's wanted again any hurry that it missed while it was set aside.
fn Checker.catch_up(edit self, link: Link, now: Moment) {
  claim every other: Link {
    @sites.wants(other) or @hurries.owed.get(other) == (old @hurries.owed).get(other)
  }

  if not @hurries.was_missed(link) or not @sites.wants(link) { return }
  @hurries.clear_missed(link)
  @hurry([link], now)
}

// Whether a link that has a history is past its check's first request. No redirect leads back to a
// link's own address.
fn Checker.has_begun_check(self, link: Link) -> Bool {
  is_in_line = @queued.get(link.address) is some(trails) and trails.any(trail => trail.link == link)
  @schedule.due_at(link) is none and not is_in_line
}

// Forgets a link ahead of its turn, if it needs no check and has none waiting or under way.
fn Checker.forget_if_idle(edit self, link: Link) {
  claim @has_noted_any_change(old self)
  claim @still_owes(link, old self)
  claim not @hurries.owed.has(link) or @hurries.owed.get(link) == (old @hurries.owed).get(link)
  claim every other: Link {
    other == link
      or (@hurries.owed.get(other) == (old @hurries.owed).get(other)
        and @schedule.due_at(other) == (old @schedule).due_at(other))
  }

  if @needs_check(link) or @schedule.due_at(link) is none { return }
  @schedule.cancel(link)
  @forget(link)
}
