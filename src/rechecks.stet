// The rechecks that the operator asks for, and the counting of their answers.
import json { Json }
import ./links { Link }
import ./sites { Client }
import ./trails { Outcome }

// Which of a client's links to check again.
pub type Selection = listed | all | leading_to(address: Text)

// `written` is the selection as the line gave it.
pub data Recheck { client: Client, selection: Selection, written: Text }

// A recheck's answer. The fields are printed in this order.
pub data Tally {
  client: Client,
  recheck: Text,
  working: Int = 0,
  failing: Int = 0,
  unknown: Int = 0,
}

pub Tally is Json

data Pending { tally: Tally, links_left: Int }

// A recheck is known by the number of its hurry.
pub type Rechecks {
  pending: Map<Int, Pending> = Map(),
  waiting_on: Map<Link, List<Int>> = Map(),
  finished: List<Tally> = [],
}

pub fn Rechecks.new() -> Rechecks { Rechecks {} }
pub fn Rechecks.has_answers(self) -> Bool { not @finished.is_empty() }
pub fn Rechecks.take_answers(edit self) -> List<Tally> { replace(edit @finished, []) }

pub fn Rechecks.open(edit self, hurry: Int, recheck: Recheck, picked: [Link]) {
  tally = Tally { client: recheck.client, recheck: recheck.written }
  if picked.is_empty() { return @finished.push(tally) }

  @pending[hurry] = Pending { tally, links_left: picked.size }
  for link in picked { @waiting_on.get_or_insert(link, []).push(hurry) }
}

// Counts a check for each recheck that waits on its link, and was asked for before it began.
pub fn Rechecks.count(edit self, link: Link, began_after: Int, outcome: Outcome) {
  // A recheck that was asked for later is neither counted for nor answered, and goes on waiting.
  claim every hurry, earlier in old @pending {
    hurry <= began_after or @pending.get(hurry) == earlier
  }

  claim every hurry in (old @waiting_on).get(link) else [] {
    hurry <= began_after or (@waiting_on.get(link) is some(later) and later.has(hurry))
  }

  waiting = @waiting_on.swap_remove(link) else return
  for hurry in waiting {
    if hurry > began_after {
      @waiting_on.get_or_insert(link, []).push(hurry)
    } else {
      @pending[hurry].tally.add(outcome)
      @cross_off(hurry)
    }
  }
}

fn Tally.add(edit self, outcome: Outcome) {
  match outcome {
    :works | :moved(_) => @working += 1
    :failed(_) => @failing += 1
    :throttled | :inconclusive => @unknown += 1
  }
}

pub fn Rechecks.is_waiting_on(self, link: Link) -> Bool { @waiting_on.has(link) }

// Call this when a link has left the client's pages.
pub fn Rechecks.leave_out(edit self, client: Client, link: Link) {
  waiting = @waiting_on.swap_remove(link) else return
  for hurry in waiting {
    if @pending[hurry].tally.client == client {
      @cross_off(hurry)
    } else {
      @waiting_on.get_or_insert(link, []).push(hurry)
    }
  }
}

fn Rechecks.cross_off(edit self, hurry: Int) {
  @pending[hurry].links_left -= 1
  if @pending[hurry].links_left > 0 { return }

  done = @pending.swap_remove(hurry) else panic("it's pending")
  @finished.push(done.tally)
}
