test "a line gives a page's links, under one spelling of its address" {
  page = Page { links: Set.of([Link { address: "https://a.example/x" }]), anchors: Set() }
  expect parse(`{"client":"ann","page":"HTTPS://A.example#top","html":"<a href=x>","editor":"bob"}`)
    == :edited(Edit {
      client: "ann",
      address: "https://a.example/",
      written: "HTTPS://A.example#top",
      page,
    })
}

test "a page can be deleted" {
  expect parse(`{"client":"ann","page":"https://a.example/","deleted":true}`) == :edited(Edit {
    client: "ann",
    address: "https://a.example/",
    written: "https://a.example/",
    page: none,
  })
}

test "a recheck names the listed links, all of them, or an address" {
  (written, selection) = each<(Text, Selection)>(
    ("listed", :listed),
    ("all", :all),
    ("HTTPS://A.example:443/x/../faq#fees", :leading_to("https://a.example/faq")),
  )
  others = each("", `,"deleted":false`, `,"page":null,"html":null`)
  expect parse(`{"client":"ann","recheck":"` + written + `"` + others + "}")
    == :command(:recheck(Recheck { client: "ann", selection, written }))
}

test "a recheck of anything else, or with part of an edit, is refused" {
  rest = each(
    `"everything"`,
    `"ALL"`,
    `""`,
    `"/faq"`,
    `"ftp://a.example/"`,
    `true`,
    `null`,
    `["all"]`,
    `"all","page":"https://a.example/"`,
    `"all","html":""`,
    `"all","deleted":true`,
    `"all","page":"https://a.example/","html":""`,
  )
  expect parse(`{"client":"ann","recheck":` + rest + "}") fails BadLine { .. }
}

test "a dismiss or a restore names one link, with its anchor" {
  link = Link { address: "https://a.example/faq", anchor: "fees" }
  (field, command) =
    each<(Text, Command)>(("dismiss", :dismiss("ann", link)), ("restore", :restore("ann", link)))
  others = each("", `,"deleted":false`, `,"page":null,"html":null,"recheck":null`)
  line = `{"client":"ann","` + field + `":"HTTPS://A.example:443/x/../faq#fees"` + others + "}"
  expect parse(line) == :command(command)
}

test "a dismiss or a restore of anything else, or with anything else, is refused" {
  (field, other) = each(("dismiss", "restore"), ("restore", "dismiss"))
  address = `"https://a.example/"`
  rest = each<Text>(
    `"all"`,
    `""`,
    `"/faq"`,
    `"ftp://a.example/"`,
    `"htp://a.example/"`,
    `true`,
    `null`,
    "[{address}]",
    "{address},\"{other}\":{address}",
    address + `,"recheck":"all"`,
    address + `,"page":"https://a.example/"`,
    address + `,"html":""`,
    address + `,"deleted":true`,
    address + `,"page":"https://a.example/","html":""`,
  )
  expect parse(`{"client":"ann","` + field + `":` + rest + "}") fails BadLine { .. }
}

test "a line that's unclear is refused" {
  line = each(
    `<html>`,
    `{"client":"../ann","page":"https://a.example/","html":""}`,
    `{"client":"ann","page":"/about","html":""}`,
    `{"client":"ann","page":"https://a.example/","htlm":""}`,
    `{"client":"ann","page":"https://a.example/","html":"","deleted":true}`,
  )
  expect parse(line) fails BadLine { .. }
}
