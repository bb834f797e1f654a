// The links that are on each client's pages now, and those that it has dismissed.
import bytes { Bytes }
import ./documents { Page }
import ./links { Link }

const name_bytes = ascii_set_where(c => c is 'a'..='z' | '0'..='9' | '-' | '_' | '.')

// A client's name is also its report's, so it has to be one file name on any disk.
pub type Client = Text
  where 1 <= it.size <= 200 and it[0] != '.' and it.skip(0, name_bytes) == it.size,
    "must be 1 to 200 of a-z, 0-9, -, _ and ., and not begin with a dot"

// `pages` are by their addresses. A link stays in `dismissed` whether or not a page has it.
pub data Site { pages: Map<Text, Page> = Map(), dismissed: Set<Link> = Set() }

pub Site is Bytes { is_saved = true }

pub fn Site.links(self) -> Set<Link> {
  var found = Set<Link>()
  for _, page in @pages { found.add_all(page.links) }
  found
}

pub fn Site.has_link(self, link: Link) -> Bool { @pages.any((_, page) => page.links.has(link)) }

pub type Sites {
  pub readonly by_client: Map<Client, Site> = Map(),
  page_counts: Map<Link, Int> = Map(),  // how many pages have each link, among all clients
}
  claim is_positive(@page_counts)
  claim every link: Link {
    count_of(link, @page_counts) == all_mentions(link, @by_client.entry_list())
  }

pub fn Sites.new(take by_client: Map<Client, Site> = Map()) -> Sites {
  claim identical(result.by_client, old by_client)

  var page_counts = Map<Link, Int>()
  for _, site in by_client {
    invariant every link: Link {
      count_of(link, page_counts) + all_mentions(link, _rest.entry_list())
        == all_mentions(link, by_client.entry_list())
    }

    add_site(edit page_counts, site)
  }

  Sites { by_client, page_counts }
}

pub fn Sites.all_links(self) -> List<Link> {
  claim every link: Link { result.has(link) == @has_link(link) }

  @page_counts.keys()
}

pub fn Sites.page(self, client: Client, address: Str) -> read Page? {
  (try @by_client.get(client)).pages.get(address)
}

pub fn Sites.is_dismissed(self, client: Client, link: Link) -> Bool {
  @by_client.get(client) is some(site) and site.dismissed.has(link)
}

pub fn Sites.has_link(self, link: Link) -> Bool {
  // A link is wanted for exactly as long as some client's page has it.
  claim result == any _, site in @by_client {
    any _, page in site.pages { page.links.has(link) }
  }

  @page_counts.has(link)
}

// Replaces a page, or removes it if `page` is none.
pub fn Sites.update(edit self, client: Client, address: Str, take page: Page?) {
  // Nothing of the page's last version is left, and no other page changes.
  claim @by_client.has(client) and @by_client[client].pages.get(address) == old page
  claim every other: Text {
    other == address
      or @by_client[client].pages.get(other) == (old @by_client).get(client)?.pages.get(other)
  }

  claim every other: Client {
    other == client or identical(@by_client.get(other), (old @by_client).get(other))
  }

  edit site = @by_client.get_or_insert(client, Site {})
  replace_page(edit @page_counts, edit site, address, page)
}

pub fn Sites.dismiss(edit self, client: Client, link: Link) {
  @by_client[client].dismissed.add(link)
}

pub fn Sites.restore(edit self, client: Client, link: Link) {
  @by_client[client].dismissed.swap_remove(link)
}

fn replace_page(edit counts: Map<Link, Int>, edit site: Site, address: Str, take page: Page?) {
  proved require is_positive(counts)
  claim is_positive(counts)
  claim every link: Link {
    count_of(link, counts) - mentions(link, site.pages.entry_list())
      == count_of(link, old counts) - mentions(link, (old site).pages.entry_list())
  }

  if site.pages.swap_remove(address) is some(previous) { remove_page(edit counts, previous) }
  if take page is some(current) {
    add_page(edit counts, current)
    site.pages[address] = current
  }
}

spec fn is_positive(counts: Map<Link, Int>) -> Bool {
  every _, count in counts { count > 0 }
}

spec fn count_of(link: Link, counts: Map<Link, Int>) -> Int { counts.get(link) else 0 }

spec fn mentions(link: Link, pages: [MapEntry<Text, Page>]) -> Int {
  pages.count(page => page.value.links.has(link))
}

spec fn all_mentions(link: Link, sites: [MapEntry<Client, Site>]) -> Int {
  sites.sum(site => mentions(link, site.value.pages.entry_list()))
}

fn add_site(edit counts: Map<Link, Int>, site: Site) {
  proved require is_positive(counts)
  claim is_positive(counts)
  claim every link: Link {
    count_of(link, counts) == count_of(link, old counts) + mentions(link, site.pages.entry_list())
  }

  for _, page in site.pages { add_page(edit counts, page) }
}

fn add_page(edit counts: Map<Link, Int>, page: Page) {
  proved require is_positive(counts)
  claim is_positive(counts)
  claim every link: Link {
    count_of(link, counts) == count_of(link, old counts) + if page.links.has(link) { 1 } else { 0 }
  }

  for link in page.links {
    invariant every other: Link {
      count_of(other, counts)
        == count_of(other, old counts)
          + if page.links.has(other) and not _rest.has(other) { 1 } else { 0 }
    }

    counts.get_or_insert(link, 0) += 1
  }
}

fn remove_page(edit counts: Map<Link, Int>, page: Page) {
  proved require is_positive(counts)
  claim is_positive(counts)
  claim every link: Link {
    count_of(link, counts) == count_of(link, old counts) - if page.links.has(link) { 1 } else { 0 }
  }

  for link in page.links {
    invariant every other: Link {
      count_of(other, counts)
        == count_of(other, old counts)
          - if page.links.has(other) and not _rest.has(other) { 1 } else { 0 }
    }

    counts[link] -= 1
    if counts[link] == 0 { counts.swap_remove(link) }
  }
}
