// Carries on from a folder of version 1, which is any from before addresses were spelled as a
// browser sends them. Its addresses can differ from today's in two ways:
// - A path may have a raw ^, {, | or }. Those are escaped as the folder is read.
// - An address may have needless escapes, such as /5%25 for /5%. Nothing tells those from escapes
//   that the author wrote, so a page that has them stays until a line names it.
import bytes { Bytes }
import url
import ./checker { Checker, Progress }
import ./documents { Page }
import ./histories { History }
import ./links { Link }
import ./sites { Client, Site }

pub data SiteV1 { pages: Map<Text, Page> = Map(), dismissed: Set<Link> = Set() }

pub SiteV1 is Bytes

pub fn SiteV1.upgraded(self) -> Site {
  var pages = Map<Text, Page>()
  for address, saved in @pages {
    page = Page { ..saved, links: respelled_links(saved.links), is_from_version_1: true }
    if edit pages.get(respelled(address)) is some(twin) {
      // Nothing says which is the later, so it has the links of both until it's sent again.
      twin.links.add_all(page.links)
      twin.malformed.add_all(page.malformed)
      twin.anchors = none
    } else {
      pages[respelled(address)] = page
    }
  }

  Site { pages, dismissed: respelled_links(@dismissed) }
}

pub data ProgressV1 {
  histories: Map<Link, History> = Map(),
  pauses: Map<Text, Moment> = Map(),
  owed: Set<Link> = Set(),
}

pub ProgressV1 is Bytes

// What was found at an address that no visitor asks for is dropped, so its link is checked afresh.
pub fn ProgressV1.upgraded(take self) -> Progress {
  @histories.retain(
    (link, history) => respelled(link.address) == link.address
      and history.redirects.all(address => respelled(address) == address)
  )
  Progress { histories: @histories, pauses: @pauses, owed: respelled_links(@owed) }
}

fn respelled(address: Str) -> Text {
  path_end = address.find_or_end('?')
  links.escaped_path(address[..path_end]) + address[path_end..]
}

fn respelled_links(saved: Set<Link>) -> Set<Link> {
  Set.of(saved.map(link => Link { ..link, address: respelled(link.address) }))
}

// Call this after a line for the page at `address`, which it spelled as `written`. If version 1
// saved that page with needless escapes, the copy would keep its links on the report for good.
pub fn remove_copy(edit checker: Checker, client: Client, address: Str, written: Str, now: Moment) {
  // The page that the line sent stays, and so does every finding unless there's a new revision.
  claim if (old checker).sites.by_client.get(client) is some(site) {
    checker.sites.by_client.has(client)
      and checker.sites.by_client[client].pages.get(address) == site.pages.get(address)
  }

  claim checker.has_same_findings(old checker) or checker.revision > old checker.revision

  saved_as = over_escaped(written) else return
  if saved_as != address and checker.sites.page(client, saved_as)?.is_from_version_1 == true {
    checker.update_page(client, saved_as, none, now)
  }
}

// Version 1 repaired the whole of an address if any of it was unfit. Returns what it made of such a
// one.
fn over_escaped(written: Str) -> Text? {
  if not links.needs_repair(written) { return none }
  url.repair((try links.parse(written)).address)
}
