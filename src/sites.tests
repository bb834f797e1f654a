type Few = Int where 0 <= it <= 2
data Edit { client: Few, page: Few, links: List<Few>? }

fn link(number: Int) -> Link { Link { address: "https://x.example/{number}" } }

test "a link is wanted for as long as any page has it" (edits: List<Edit>) {
  var sites = Sites.new(), latest = Map<(Int, Int), List<Few>>()
  for change in edits {
    page = change.links.map(numbers => Page { links: Set.of(numbers.map(n => link(n))) })
    sites.update("client-{change.client}", "page-{change.page}", page)
    latest[(change.client, change.page)] = change.links else []
    for number in 0..=2 {
      expect sites.has_link(link(number)) == latest.any((_, numbers) => numbers.has(number))
    }
  }
}

test "a client's name is a plain file name" {
  expect Client.of(each("acme", "a.example", "b_2-c")) is not none
  expect Client.of(each("", ".", "..", "a/b", "Acme", "a b", "é", "a".repeat(201))) is none
}
