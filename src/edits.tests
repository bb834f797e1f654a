import ./links { Link }

test "a line gives a page's links, under one spelling of its address" {
  page = Page { links: Set.of([Link { address: "https://a.example/x" }]), anchors: Set() }
  expect parse(`{"client":"ann","page":"HTTPS://A.example#top","html":"<a href=x>","editor":"bob"}`)
    == Edit { client: "ann", address: "https://a.example/", page }
}

test "a page can be deleted" {
  expect parse(`{"client":"ann","page":"https://a.example/","deleted":true}`).page is none
}

test "a line that's unclear is refused" {
  line = each(
    `<html>`,
    `{"client":"../ann","page":"https://a.example/","html":""}`,
    `{"client":"ann","page":"/about","html":""}`,
    `{"client":"ann","page":"https://a.example/","htlm":""}`,
    `{"client":"ann","page":"https://a.example/","html":"","deleted":true}`,
  )
  expect parse(line) fails BadLine { .. }
}
