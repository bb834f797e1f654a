// Holds each error that being offline could explain, until a request to the probe shows whether we
// were.
import ./replies { Failure }
import ./trails { Outcome, Trail }

// A fetch error or a timeout, and when it came.
pub data HeldError { trail: Trail, failure: Failure, at: Moment }

pub fn HeldError.outcome(self, is_online: Bool) -> Outcome {
  if is_online { :failed(@failure) } else { :inconclusive }
}

pub type Probe {
  pub readonly address: Text?,                   // It's always up. With none, no error is held.
  pub readonly waiting: List<HeldError> = [],    // for the probe's next request
  pub readonly under_way: List<HeldError> = [],  // for the one that has been sent
}

pub fn Probe.new(take address: Text?) -> Probe { Probe { address } }

pub fn Probe.must_confirm(self, failure: Failure) -> Bool {
  @address is not none and failure.may_be_ours()
}

pub fn Probe.hold(edit self, take error: HeldError) { @waiting.push(error) }
pub fn Probe.take_waiting(edit self) -> List<HeldError> { replace(edit @waiting, []) }

// Call this as the probe's request is sent, with the errors that it will settle.
pub fn Probe.start(edit self, take errors: List<HeldError>) { @under_way = errors }

// Returns the errors that a reply from this address settles.
pub fn Probe.finish(edit self, address: Str) -> List<HeldError> {
  if address == @address { replace(edit @under_way, []) } else { [] }
}
