import ./links { Link }

test "a line gives a page's links, under one spelling of its address" {
  page = Page { links: Set.of([Link { address: "https://a.example/x" }]), anchors: Set() }
  expect parse(`{"client":"ann","page":"HTTPS://A.example#top","html":"<a href=x>","editor":"bob"}`)
    == :edited(Edit { client: "ann", address: "https://a.example/", page })
}

test "a page can be deleted" {
  expect parse(`{"client":"ann","page":"https://a.example/","deleted":true}`)
    == :edited(Edit { client: "ann", address: "https://a.example/", page: none })
}

test "a recheck names the listed links, all of them, or an address" {
  (written, selection) = each<(Text, Selection)>(
    ("listed", :listed),
    ("all", :all),
    ("HTTPS://A.example:443/x/../faq#fees", :leading_to("https://a.example/faq")),
  )
  others = each("", `,"deleted":false`, `,"page":null,"html":null`)
  expect parse(`{"client":"ann","recheck":"` + written + `"` + others + "}")
    == :recheck(Recheck { client: "ann", selection, written })
}

test "a recheck of anything else, or with part of an edit, is refused" {
  rest = each(
    `"everything"`,
    `"ALL"`,
    `""`,
    `"/faq"`,
    `"ftp://a.example/"`,
    `true`,
    `null`,
    `["all"]`,
    `"all","page":"https://a.example/"`,
    `"all","html":""`,
    `"all","deleted":true`,
    `"all","page":"https://a.example/","html":""`,
  )
  expect parse(`{"client":"ann","recheck":` + rest + "}") fails BadLine { .. }
}

test "a line that's unclear is refused" {
  line = each(
    `<html>`,
    `{"client":"../ann","page":"https://a.example/","html":""}`,
    `{"client":"ann","page":"/about","html":""}`,
    `{"client":"ann","page":"https://a.example/","htlm":""}`,
    `{"client":"ann","page":"https://a.example/","html":"","deleted":true}`,
  )
  expect parse(line) fails BadLine { .. }
}
