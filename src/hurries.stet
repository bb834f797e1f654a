// Keeps track of the checks that hurried links are owed.
import ./links { Link }

// The hurries are numbered from 1. A hurried link is owed a check until it has had one that began
// after the latest hurry to name it.
pub type Hurries {
  pub readonly latest: Int = 0,
  pub readonly owed: Map<Link, Int> = Map(),  // each link's latest hurry
  // The links whose page changed while they were set aside, with a check under way. They're hurried
  // if a client comes to want them.
  missed: Set<Link> = Set(),
}
  claim @latest >= 0 and every _, hurry in @owed { hurry <= @latest }

pub fn Hurries.new() -> Hurries { Hurries {} }
pub fn Hurries.owes(self, link: Link) -> Bool { @owed.has(link) }

pub fn Hurries.add(edit self, hurried: [Link]) {
  claim @latest == old @latest + 1
  claim every link: Link {
    @owed.get(link) == if hurried.has(link) { some(@latest) } else { (old @owed).get(link) }
  }

  @latest += 1
  for link in hurried { @owed[link] = @latest }
}

// Call this when a check ends, with the number of the last hurry before its first request.
pub fn Hurries.settle(edit self, link: Link, began_after: Int) {
  if @owed.get(link) is some(hurry) and hurry <= began_after { @owed.swap_remove(link) }
}

pub fn Hurries.was_missed(self, link: Link) -> Bool { @missed.has(link) }
pub fn Hurries.note_missed(edit self, link: Link) { @missed.add(link) }
pub fn Hurries.clear_missed(edit self, link: Link) { @missed.swap_remove(link) }

pub fn Hurries.forget(edit self, link: Link) {
  @owed.swap_remove(link)
  @missed.swap_remove(link)
}
