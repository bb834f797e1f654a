// Reads the stream of edited pages, which has one JSON object on each line.
import json { Json }
import ./documents { Page }
import ./links
import ./sites { Client }

data Line is Json { client: Client, page: Text, html: Text? = none, deleted: Bool = false }

// `page` is none if the page was deleted.
pub data Edit { client: Client, address: Text, page: Page? }

pub data BadLine { reason: LogLine }

pub fn parse(source: [u8]) -> Edit {
  line = json.decode<Line>(source) catch e { fail BadLine { reason: "{e}" } }
  link = links.parse(line.page)
    else fail BadLine { reason: "page must be an http or https address" }

  // A misspelled "html" mustn't pass for a page that has lost all its links.
  if line.deleted == (line.html is not none) {
    fail BadLine { reason: "a line needs either html, or deleted set to true" }
  }

  page = line.html.map(html => documents.read_page(link.address, html))
  Edit { client: line.client, address: link.address, page }
}
