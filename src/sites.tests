type Few = Int where 0 <= it <= 2
data Edit { client: Few, page: Few, links: List<Few>? }
type Step = edited(Edit) | dismiss(client: Few, link: Few) | restore(client: Few, link: Few)

fn link(number: Int) -> Link { Link { address: "https://x.example/{number}" } }

test "a link is wanted for as long as a client who hasn't dismissed it has it on a page" (
  steps: List<Step>,
) {
  var sites = Sites.new(), latest = Map<(Int, Int), List<Few>>(), dismissed = Set<(Int, Int)>()
  for step in steps {
    match step {
      :edited(change) => {
        page = change.links.map(numbers => Page { links: Set.of(numbers.map(n => link(n))) })
        sites.update("client-{change.client}", "page-{change.page}", page)
        latest[(change.client, change.page)] = change.links else []
      }
      // The worker refuses these from a client that it hasn't heard from.
      :dismiss(client, _) | :restore(client, _) if not latest.any((key, _) => key.0 == client) => {}
      :dismiss(client, number) => {
        sites.dismiss("client-{client}", link(number))
        dismissed.add((client, number))
      }
      :restore(client, number) => {
        sites.restore("client-{client}", link(number))
        dismissed.swap_remove((client, number))
      }
    }

    reloaded = Sites.new(copy sites.by_client)
    for number in 0..=2 {
      is_wanted =
        latest.any((key, numbers) => numbers.has(number) and not dismissed.has((key.0, number)))
      expect sites.wants(link(number)) == is_wanted and reloaded.wants(link(number)) == is_wanted
      expect sites.has_link(link(number)) == latest.any((_, numbers) => numbers.has(number))
    }
  }
}

test "a client's name is a plain file name" {
  expect Client.of(each("acme", "a.example", "b_2-c")) is not none
  expect Client.of(each("", ".", "..", "a/b", "Acme", "a b", "é", "a".repeat(201))) is none
}
