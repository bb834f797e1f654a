// Reads the stream of edited pages and commands, which has one JSON object on each line.
import json { Json }
import ./documents { Page }
import ./links { Link }
import ./rechecks { Recheck, Selection }
import ./sites { Client }

data Line is Json {
  client: Client,
  page: Text? = none,
  html: Text? = none,
  deleted: Bool = false,
  recheck: Text? = none,
  dismiss: Text? = none,
  restore: Text? = none,
}

// `page` is none if the page was deleted, and `written` is its address as the line gave it.
pub data Edit { client: Client, address: Text, written: Text, page: Page? }

// What the operator asks for, about the links of a client that has already been heard from.
pub type Command = recheck(Recheck) | dismiss(Client, Link) | restore(Client, Link)

pub fn Command.client(self) -> Client {
  match self {
    :recheck(recheck) => recheck.client
    :dismiss(client, _) | :restore(client, _) => client
  }
}

pub type Input = edited(Edit) | command(Command)

pub data BadLine { reason: LogLine }

pub fn parse(source: [u8]) -> Input {
  line = json.decode<Line>(source) catch e { fail BadLine { reason: "{e}" } }
  command = command_of(line) else return :edited(edit_of(line))
  if line.page is not none or line.html is not none or line.deleted {
    fail BadLine {
      reason: "a recheck, dismiss or restore can't have page, html or deleted set to true",
    }
  }

  :command(command)
}

fn command_of(line: Line) -> Command? {
  match (line.recheck, line.dismiss, line.restore) {
    (none, none, none) => none
    (some(written), none, none) => {
      selection = selection_of(written)
        else fail BadLine { reason: "recheck must be listed, all, or an http or https address" }
      :recheck(Recheck { client: line.client, selection, written })
    }
    (none, some(written), none) => :dismiss(line.client, link_of("dismiss", written))
    (none, none, some(written)) => :restore(line.client, link_of("restore", written))
    else => fail BadLine { reason: "a line can have only one of recheck, dismiss and restore" }
  }
}

fn link_of(field: LogLine, written: Str) -> Link {
  links.parse(written) else fail BadLine { reason: "{field} must be an http or https address" }
}

fn edit_of(line: Line) -> Edit {
  written = line.page else fail BadLine { reason: "a line needs page, recheck, dismiss or restore" }
  link = link_of("page", written)

  // A misspelled "html" mustn't pass for a page that has lost all its links.
  if line.deleted == (line.html is not none) {
    fail BadLine { reason: "a line needs either html, or deleted set to true" }
  }

  page = line.html.map(html => documents.read_page(link.address, html))
  Edit { client: line.client, address: link.address, written, page }
}

fn selection_of(written: Str) -> Selection? {
  match written {
    "listed" => :listed
    "all" => :all
    else => :leading_to((try links.parse(written)).address)
  }
}
