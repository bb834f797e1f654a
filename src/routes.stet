// Finds the links that lead to an address, without going through all of them for each page.
import ./links { Link }

pub type Routes { by_link: Map<Link, Set<Text>> = Map(), by_address: Map<Text, Set<Link>> = Map() }

pub fn Routes.new() -> Routes { Routes {} }

pub fn Routes.leading_to(self, address: Str) -> List<Link> {
  @by_address.get(address)?.keys() else []
}

// From now on, the link leads to its own address and to these, and to no other.
pub fn Routes.set(edit self, link: Link, redirects: [Text]) {
  @remove(link)
  @add(link, link.address)
  for address in redirects { @add(link, address) }
}

pub fn Routes.add(edit self, link: Link, address: Str) {
  @by_link.get_or_insert(link, Set()).add(address)
  @by_address.get_or_insert(address, Set()).add(link)
}

pub fn Routes.remove(edit self, link: Link) {
  addresses = @by_link.swap_remove(link) else return
  for address in addresses {
    @by_address[address].swap_remove(link)
    if @by_address[address].is_empty() { @by_address.swap_remove(address) }
  }
}
