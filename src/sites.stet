// The links that are on each client's pages now.
import bytes { Bytes }
import ./documents { Page }
import ./links { Link }

const name_bytes = ascii_set_where(c => c is 'a'..='z' | '0'..='9' | '-' | '_' | '.')

// A client's name is also its report's, so it has to be one file name on any disk.
pub type Client = Text
  where 1 <= it.size <= 200 and it[0] != '.' and it.skip(0, name_bytes) == it.size,
    "must be 1 to 200 of a-z, 0-9, -, _ and ., and not begin with a dot"

// A client's pages, by their addresses.
pub data Site { pages: Map<Text, Page> = Map() }

pub Site is Bytes { is_saved = true }

pub type Sites {
  pub readonly by_client: Map<Client, Site> = Map(),
  page_counts: Map<Link, Int> = Map(),  // how many pages have each link, among all clients
}

pub fn Sites.new(take by_client: Map<Client, Site> = Map()) -> Sites {
  var page_counts = Map<Link, Int>()
  for _, site in by_client {
    for _, page in site.pages {
      for link in page.links { page_counts.increment(link) }
    }
  }

  Sites { by_client, page_counts }
}

pub fn Sites.all_links(self) -> List<Link> { @page_counts.keys() }

pub fn Sites.has_link(self, link: Link) -> Bool { @page_counts.has(link) }

// Replaces a page, or removes it if `page` is none.
pub fn Sites.update(edit self, client: Client, address: Str, take page: Page?) {
  // Nothing of the page's last version is left, and no other page changes.
  claim @by_client.has(client) and @by_client[client].pages.get(address) == old page
  claim every other: Text {
    other == address
      or @by_client[client].pages.get(other) == (old @by_client).get(client)?.pages.get(other)
  }

  claim every other: Client {
    other == client or identical(@by_client.get(other), (old @by_client).get(other))
  }

  edit site = @by_client.get_or_insert(client, Site {})
  if site.pages.swap_remove(address) is some(previous) {
    for link in previous.links {
      @page_counts[link] -= 1
      if @page_counts[link] == 0 { @page_counts.swap_remove(link) }
    }
  }

  if take page is some(current) {
    for link in current.links { @page_counts.increment(link) }
    site.pages[address] = current
  }
}
