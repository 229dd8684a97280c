// The ways that the scanner can fail, and which of its failures are logged.
import error
import ./joiner { Outcome }
import ./protocol { Violation }

pub type Trouble = broke_protocol(Violation) | hung_up | stopped_scanning | unreachable(error.Error)

pub Trouble is Shown {
  fn text(self) -> LogLine {
    match self {
      :broke_protocol(violation) => "the scanner {violation.message}"
      :hung_up => "the scanner closed the connection"
      :stopped_scanning => "the scanner stopped scanning"
      :unreachable(cause) => "can't reach the scanner: {cause}"
    }
  }
}

// Runs `talk`, and fails with a Trouble however that fails.
pub fn as_trouble<T: Owned>(talk: fn() -> T fails Trouble | Violation | error.Error) -> T {
  talk() catch e {
    fail match e {
      Trouble(trouble) => trouble
      Violation(violation) => Trouble.broke_protocol(violation)
      error.Error(cause) => Trouble.unreachable(cause)
    }
  }
}

// Trouble amid a scan. `first_lost` is the first slice that was still awaited then.
pub data Failure { trouble: Trouble, first_lost: Int? }

// If the joiner ended early, whether the worker even heard of a failure depends on how far ahead it
// had read. So it's logged then only if it cost a slice that was logged as missing.
pub fn Failure.is_logged(self, outcome: Outcome) -> Bool {
  match outcome.end {
    :all_joined => true
    :stopped | :output_lost(_) => @first_lost is some(z) and z < outcome.slice_count
  }
}
