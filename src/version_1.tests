fn link(number: Int) -> Link { Link { address: "https://x.example/{number}" } }

test "two saved spellings of a page become one page, which has the links of both" {
  spellings = [(`https://x.example/{a}?{b}`, 1), (`https://x.example/%7Ba%7D?{b}`, 2)]
  var pages = Map<Text, Page>()
  for (address, number) in if each(false, true) {
    spellings.reversed()
  } else {
    copy spellings[..]
  } {
    pages[address] = Page { links: Set.of([link(number)]), anchors: Set() }
  }

  site = bytes.try_decode<Site>(bytes.encode(SiteV1 { pages })) else panic("it's an older site")
  expect site.pages.keys() == [`https://x.example/%7Ba%7D?{b}`]
  page = site.pages.values()[0]
  expect page.links == Set.of([link(1), link(2)]) and page.anchors is none
}

test "a check that was owed to a link with raw braces is owed to the link as it's now spelled" {
  saved = ProgressV1 { owed: Set.of([Link { address: `http://a/{1}` }]) }
  expect saved.upgraded().owed == Set.of([Link { address: "http://a/%7B1%7D" }])
}

test "an address had needless escapes only if something in it was unfit" {
  expect over_escaped("http://a.example/5%") == "http://a.example/5%25"
  expect over_escaped(`http://a.example/{a} b?{c}%`) == "http://a.example/%7Ba%7D%20b?%7Bc%7D%"
  expect over_escaped("http://a.example/?a|b#é") == "http://a.example/?a%7Cb"
  expect over_escaped(`http://a.example/{a}?{c}%`) is none
}
