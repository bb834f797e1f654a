// Reads the stream of edited pages and rechecks, which has one JSON object on each line.
import json { Json }
import ./documents { Page }
import ./links
import ./rechecks { Recheck, Selection }
import ./sites { Client }

data Line is Json {
  client: Client,
  page: Text? = none,
  html: Text? = none,
  deleted: Bool = false,
  recheck: Text? = none,
}

// `page` is none if the page was deleted.
pub data Edit { client: Client, address: Text, page: Page? }

pub type Input = edited(Edit) | recheck(Recheck)

pub data BadLine { reason: LogLine }

pub fn parse(source: [u8]) -> Input {
  line = json.decode<Line>(source) catch e { fail BadLine { reason: "{e}" } }
  written = line.recheck else return :edited(edit_of(line))
  if line.page is not none or line.html is not none or line.deleted {
    fail BadLine { reason: "a recheck can't have page, html or deleted set to true" }
  }

  selection = selection_of(written)
    else fail BadLine { reason: "recheck must be listed, all, or an http or https address" }
  :recheck(Recheck { client: line.client, selection, written })
}

fn edit_of(line: Line) -> Edit {
  written = line.page else fail BadLine { reason: "a line needs either page or recheck" }
  link = links.parse(written) else fail BadLine { reason: "page must be an http or https address" }

  // A misspelled "html" mustn't pass for a page that has lost all its links.
  if line.deleted == (line.html is not none) {
    fail BadLine { reason: "a line needs either html, or deleted set to true" }
  }

  page = line.html.map(html => documents.read_page(link.address, html))
  Edit { client: line.client, address: link.address, page }
}

fn selection_of(written: Str) -> Selection? {
  match written {
    "listed" => :listed
    "all" => :all
    else => :leading_to((try links.parse(written)).address)
  }
}
