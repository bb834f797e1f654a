// When each link that isn't being checked is next due.
import sorted { SortedMap }
import ./links { Link }

// The number tells apart links that are due at one moment, and keeps them in the order of booking.
type Slot = (Moment, Int)

pub type Schedule {
  by_time: SortedMap<Slot, Link> = SortedMap.new(),
  by_link: Map<Link, Slot> = Map(),
  bookings: Int = 0,
}

pub fn Schedule.new() -> Schedule { Schedule {} }
pub fn Schedule.is_empty(self) -> Bool { @by_link.is_empty() }
pub fn Schedule.due_at(self, link: Link) -> Moment? { @by_link.get(link)?.0 }
pub fn Schedule.first_due_at(self) -> Moment? { @by_time.first()?.key.0 }

// Replaces any booking that the link had.
pub fn Schedule.book(edit self, link: Link, at: Moment) {
  if @by_link.get(link) is some(earlier) { _ = @by_time.remove(earlier) }
  @bookings += 1
  @by_link[link] = (at, @bookings)
  _ = @by_time.put((at, @bookings), link)
}

pub fn Schedule.cancel(edit self, link: Link) {
  if @by_link.swap_remove(link) is some(slot) { _ = @by_time.remove(slot) }
}

// Removes and returns the link that has been due for longest.
pub fn Schedule.take_due(edit self, now: Moment) -> Link? {
  if now < try @first_due_at() { return none }
  first = @by_time.pop_first() else panic("the schedule has a first booking")
  @by_link.swap_remove(first.value)
  first.value
}

pub fn Schedule.retain(edit self, is_kept: fn(Link) -> Bool) {
  @by_time.retain((_, link) => is_kept(link))
  @by_link.retain((link, _) => is_kept(link))
}
