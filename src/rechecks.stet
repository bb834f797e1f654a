// The rechecks that the operator asks for.
import ./sites { Client }

// Which of a client's links to check again.
pub type Selection = listed | all | leading_to(address: Text)

// `written` is the selection as the line gave it.
pub data Recheck { client: Client, selection: Selection, written: Text }
