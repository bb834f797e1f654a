// The lines that the end-to-end tests send to the worker, and those that it prints.
import json { Json }

// A line of input. It leaves out the fields that are none.
pub data Line {
  client: Text,
  page: Text? = none,
  html: Text? = none,
  deleted: Bool? = none,
  recheck: Text? = none,
  dismiss: Text? = none,
  restore: Text? = none,
}

Line is Json

pub fn Line.text(self) -> Text { json.encode(self) + "\n" }

// These three are for a page of the site CLIENT.example.
pub fn page(client: Str, name: Str, hrefs: [Text]) -> Text {
  page_with(client, name, hrefs.map(href => "<a href='{href}'>").join(""))
}

pub fn page_with(client: Str, name: Str, source: Str) -> Text {
  Line { client, page: "http://{client}.example/{name}", html: source }.text()
}

pub fn deletion(client: Str, name: Str) -> Text {
  Line { client, page: "http://{client}.example/{name}", deleted: true }.text()
}

pub fn recheck(client: Str, which: Str) -> Text { Line { client, recheck: which }.text() }
pub fn dismiss(client: Str, address: Str) -> Text { Line { client, dismiss: address }.text() }
pub fn restore(client: Str, address: Str) -> Text { Line { client, restore: address }.text() }

pub fn answer(client: Str, which: Str, working: Int, failing: Int, unknown: Int) -> Text {
  `{"client":"`
    + client
    + `","recheck":"`
    + which
    + `",`
    + "\"working\":{working},\"failing\":{failing},\"unknown\":{unknown}}\n"
}
