// Reads the reports that the worker has written, and says what they should be.
import server/scenarios { read_file }

pub fn report_of(client: Str) -> Text { read_file("work/reports/{client}.txt") else "no report" }
pub fn all_clear(client: Str) -> Text { "Link report for {client}\n\nNothing to fix so far.\n" }

// Ann's report, if it has just one link, which is on her home page.
pub fn only_listed(heading: Str, link: Str, reason: Str) -> Text {
  "Link report for ann\n\n{heading} (1)\n  {link}\n    {reason}\n    on http://ann.example/\n"
}

pub fn only_broken(link: Str, reason: Str) -> Text { only_listed("Broken", link, reason) }

// The links on a client's report, each with the pages that it's said to be on.
fn entries_of(client: Str) -> Map<Text, List<Text>> {
  var entries = Map<Text, List<Text>>(), link = ""
  for line in report_of(client).lines() {
    if line.starts_with("  http") {
      link = line.trim()
      _ = entries.get_or_insert(link, [])
    }

    if line.strip_prefix("    on ") is some(address) {
      entries.get_or_insert(link, []).push(address)
    }
  }

  entries
}

pub fn listed_links(client: Str) -> Set<Text> { Set.of(entries_of(client).keys()) }

// Each pair is a link and a page.
pub fn listed_mentions(client: Str) -> Set<(Text, Text)> {
  var mentions = Set<(Text, Text)>()
  for link, pages in entries_of(client) {
    mentions.extend(pages.map(address => (copy link, copy address)))
  }

  mentions
}
