// The links that are on each client's pages now, and those that it has dismissed.
import bytes { Bytes }
import ./documents { Page }
import ./links { Link }
import ./version_1 { SiteV1 }

const name_bytes = ascii_set_where(c => c is 'a'..='z' | '0'..='9' | '-' | '_' | '.')

// A client's name is also its report's, so it has to be one file name on any disk.
pub type Client = Text
  where 1 <= it.size <= 200 and it[0] != '.' and it.skip(0, name_bytes) == it.size,
    "must be 1 to 200 of a-z, 0-9, -, _ and ., and not begin with a dot"

// `pages` are by their addresses. A link stays in `dismissed` whether or not a page has it.
pub data Site { pages: Map<Text, Page> = Map(), dismissed: Set<Link> = Set() }

pub Site is Bytes {
  is_saved = true
  version = 2
  fn upgrade(take old: SiteV1) -> Site { old.upgraded() }
}

pub fn Site.wanted_links(self) -> Set<Link> {
  var found = Set<Link>()
  for _, page in @pages { found.add_all(page.links) }
  found.difference(@dismissed)
}

pub fn Site.has_link(self, link: Link) -> Bool { @pages.any((_, page) => page.links.has(link)) }

pub fn Site.wants(self, link: Link) -> Bool { not @dismissed.has(link) and @has_link(link) }

pub type Sites {
  pub readonly by_client: Map<Client, Site> = Map(),
  // How many pages have each link, among all the clients who haven't dismissed it.
  page_counts: Map<Link, Int> = Map(),
}
  claim is_positive(@page_counts)
  claim every link: Link {
    count_of(link, @page_counts) == all_mentions(link, @by_client.entry_list())
  }

pub fn Sites.new(take by_client: Map<Client, Site> = Map()) -> Sites {
  claim identical(result.by_client, old by_client)

  var page_counts = Map<Link, Int>()
  for _, site in by_client {
    invariant every link: Link {
      count_of(link, page_counts) + all_mentions(link, _rest.entry_list())
        == all_mentions(link, by_client.entry_list())
    }

    add_site(edit page_counts, site)
  }

  Sites { by_client, page_counts }
}

pub fn Sites.wanted_links(self) -> List<Link> {
  claim every link: Link { result.has(link) == @wants(link) }

  @page_counts.keys()
}

pub fn Sites.page(self, client: Client, address: Str) -> read Page? {
  (try @by_client.get(client)).pages.get(address)
}

pub fn Sites.is_dismissed(self, client: Client, link: Link) -> Bool {
  @by_client.get(client) is some(site) and site.dismissed.has(link)
}

pub fn Sites.wants(self, link: Link) -> Bool {
  // A link is wanted for exactly as long as it's on a page of a client who hasn't dismissed it.
  claim result == any _, site in @by_client {
    not site.dismissed.has(link) and any _, page in site.pages { page.links.has(link) }
  }

  @page_counts.has(link)
}

// Whether some client has dismissed the link, and no other wants it.
pub fn Sites.is_set_aside(self, link: Link) -> Bool {
  not @wants(link) and @by_client.any((_, site) => site.dismissed.has(link))
}

pub fn Sites.has_link(self, link: Link) -> Bool {
  claim result == any _, site in @by_client {
    any _, page in site.pages { page.links.has(link) }
  }

  @wants(link) or @by_client.any((_, site) => site.dismissed.has(link) and site.has_link(link))
}

// Replaces a page, or removes it if `page` is none.
pub fn Sites.update(edit self, client: Client, address: Str, take page: Page?) {
  // Nothing of the page's last version is left, and no other page changes.
  claim @by_client.has(client) and @by_client[client].pages.get(address) == old page
  claim every other: Text {
    other == address
      or @by_client[client].pages.get(other) == (old @by_client).get(client)?.pages.get(other)
  }

  claim every other: Client {
    other == client or identical(@by_client.get(other), (old @by_client).get(other))
  }

  // No dismissal begins or ends, even if its link leaves the pages.
  claim every anyone: Client {
    every link: Link {
      @is_dismissed(anyone, link) == (old self).is_dismissed(anyone, link)
    }
  }

  edit site = @by_client.get_or_insert(client, Site {})
  replace_page(edit @page_counts, edit site, address, page)
}

pub fn Sites.dismiss(edit self, client: Client, link: Link) {
  claim @is_dismissed(client, link) and @differs_only_in(client, link, old self)

  set_dismissed(edit @page_counts, edit @by_client[client], link, true)
}

pub fn Sites.restore(edit self, client: Client, link: Link) {
  claim not @is_dismissed(client, link) and @differs_only_in(client, link, old self)

  set_dismissed(edit @page_counts, edit @by_client[client], link, false)
}

// Whether every page is as it was in `earlier`, and so is every dismissal but this one.
pub spec fn Sites.differs_only_in(self, client: Client, link: Link, earlier: Sites) -> Bool {
  every anyone: Client {
    identical(@by_client.get(anyone)?.pages, earlier.by_client.get(anyone)?.pages)
      and every other: Link {
        (anyone == client and other == link)
          or @is_dismissed(anyone, other) == earlier.is_dismissed(anyone, other)
      }
  }
}

fn set_dismissed(edit counts: Map<Link, Int>, edit site: Site, link: Link, is_dismissed: Bool) {
  proved require is_positive(counts) and count_of(link, counts) >= mentions(link, site)
  claim is_positive(counts)
  claim every other: Link {
    count_of(other, counts) - mentions(other, site)
      == count_of(other, old counts) - mentions(other, old site)
  }

  if site.dismissed.has(link) == is_dismissed { return }
  page_count = site.pages.count((_, page) => page.links.has(link))
  if is_dismissed {
    site.dismissed.add(link)
    counts.get_or_insert(link, 0) -= page_count
  } else {
    site.dismissed.swap_remove(link)
    counts.get_or_insert(link, 0) += page_count
  }

  if counts[link] == 0 { counts.swap_remove(link) }
}

fn replace_page(edit counts: Map<Link, Int>, edit site: Site, address: Str, take page: Page?) {
  proved require is_positive(counts)
  claim is_positive(counts)
  claim every link: Link {
    count_of(link, counts) - mentions(link, site)
      == count_of(link, old counts) - mentions(link, old site)
  }

  if site.pages.swap_remove(address) is some(previous) {
    remove_page(edit counts, previous, site.dismissed)
  }

  if take page is some(current) {
    add_page(edit counts, current, site.dismissed)
    site.pages[address] = current
  }
}

spec fn is_positive(counts: Map<Link, Int>) -> Bool {
  every _, count in counts { count > 0 }
}

spec fn count_of(link: Link, counts: Map<Link, Int>) -> Int { counts.get(link) else 0 }

spec fn mentions(link: Link, site: Site) -> Int {
  if site.dismissed.has(link) { 0 } else { pages_with(link, site.pages.entry_list()) }
}

spec fn pages_with(link: Link, pages: [MapEntry<Text, Page>]) -> Int {
  pages.count(page => page.value.links.has(link))
}

spec fn all_mentions(link: Link, sites: [MapEntry<Client, Site>]) -> Int {
  sites.sum(site => mentions(link, site.value))
}

fn add_site(edit counts: Map<Link, Int>, site: Site) {
  proved require is_positive(counts)
  claim is_positive(counts)
  claim every link: Link {
    count_of(link, counts) == count_of(link, old counts) + mentions(link, site)
  }

  for _, page in site.pages {
    invariant every link: Link {
      count_of(link, counts)
          + (if site.dismissed.has(link) { 0 } else { pages_with(link, _rest.entry_list()) })
        == count_of(link, old counts) + mentions(link, site)
    }

    add_page(edit counts, page, site.dismissed)
  }
}

fn add_page(edit counts: Map<Link, Int>, page: Page, dismissed: Set<Link>) {
  proved require is_positive(counts)
  claim is_positive(counts)
  claim every link: Link {
    count_of(link, counts)
      == count_of(link, old counts)
        + if page.links.has(link) and not dismissed.has(link) { 1 } else { 0 }
  }

  for link in page.links {
    invariant every other: Link {
      count_of(other, counts)
        == count_of(other, old counts)
          + if page.links.has(other) and not dismissed.has(other) and not _rest.has(other) {
            1
          } else {
            0
          }
    }

    if not dismissed.has(link) { counts.get_or_insert(link, 0) += 1 }
  }
}

fn remove_page(edit counts: Map<Link, Int>, page: Page, dismissed: Set<Link>) {
  proved require is_positive(counts)
  claim is_positive(counts)
  claim every link: Link {
    count_of(link, counts)
      == count_of(link, old counts)
        - if page.links.has(link) and not dismissed.has(link) { 1 } else { 0 }
  }

  for link in page.links {
    invariant every other: Link {
      count_of(other, counts)
        == count_of(other, old counts)
          - if page.links.has(other) and not dismissed.has(other) and not _rest.has(other) {
            1
          } else {
            0
          }
    }

    if dismissed.has(link) { continue }
    counts[link] -= 1
    if counts[link] == 0 { counts.swap_remove(link) }
  }
}
