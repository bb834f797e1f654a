// Writes a client's report from its pages as they are now, so nothing stale can stay on it.
import printf
import ./histories { Finding }
import ./links { Link }
import ./replies { Failure }
import ./sites { Site }

// A link that needs the client's attention, and one page that has it.
data Mention { link: Link, finding: Finding, page: Text }

data Entry { link: Text, detail: Text? = none, page: Text }

fn mentions(site: Site, findings: Map<Link, Finding>) -> List<Mention> {
  // Each link that's listed is on that page of this client's, and has that finding.
  claim every mention in result {
    site.pages.get(mention.page) is some(page)
      and page.links.has(mention.link)
      and findings.get(mention.link) == mention.finding
  }

  // None has been dismissed.
  claim every mention in result { not site.dismissed.has(mention.link) }

  // No page that has any other link with a finding is left out.
  claim every address, page in site.pages {
    every link in page.links {
      if findings.get(link) is some(finding) and not site.dismissed.has(link) {
        result.has(Mention { link, finding, page: address })
      }
    }
  }

  var found = List<Mention>()
  for address, page in site.pages {
    for link in page.links {
      if findings.get(link) is some(finding) and not site.dismissed.has(link) {
        found.push(Mention { link, finding, page: address })
      }
    }
  }

  found
}

pub fn report(client: Str, site: Site, findings: Map<Link, Finding>) -> Text {
  var broken = List<Entry>(), moved = List<Entry>(), malformed = List<Entry>()
  var by_hand = List<Entry>()
  for mention in mentions(site, findings) {
    entry = Entry { link: mention.link.text(), page: mention.page }
    match mention.finding {
      :broken(failure) => broken.push(Entry { ..entry, detail: explain(failure) })
      :moved(target) => moved.push(Entry { ..entry, detail: "now at {target.text()}" })
      :doubtful(failure) => by_hand.push(Entry { ..entry, detail: explain(failure) })
      :throttled => by_hand.push(Entry { ..entry, detail: "HTTP 429" })
    }
  }

  for address, page in site.pages {
    for href in page.malformed {
      malformed.push(Entry { link: printf.replace_control_chars(href), page: address })
    }
  }

  body = section("Broken", broken)
    + section("Moved permanently", moved)
    + section("Not valid addresses", malformed)
    + section("Check by hand", by_hand)
  "Link report for {client}\n" + if body.is_empty() { "\nNothing to fix so far.\n" } else { body }
}

// Lists each link once, with its pages below it.
fn section(title: Str, take entries: List<Entry>) -> Text {
  if entries.is_empty() { return "" }
  entries.sort_by(entry => (entry.link[..], entry.page[..]))

  var text = "", link_count = 0
  for at, entry in entries {
    if at == 0 or entries[at - 1].link != entry.link {
      link_count += 1
      text.add("  {entry.link}\n")
      if entry.detail is some(detail) { text.add("    {detail}\n") }
    }

    text.add("    on {entry.page}\n")
  }

  "\n{title} ({link_count})\n{text}"
}

table explain(failure: Failure) -> Text {
  :status(code)            => "HTTP {code}"
  :fetch_failed(exit_code) => "couldn't be fetched (error {exit_code})"
  :timed_out               => "took too long to answer"
  :missing_anchor(anchor)  => "the page has no anchor #{anchor}"
  :bad_redirect            => "redirects to an invalid address"
  :redirect_loop           => "redirects in a loop"
  :too_many_redirects      => "redirects too many times"
  :cookie_loop             => "redirects in a loop, and sets a cookie"
}
