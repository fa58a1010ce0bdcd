// What's wrong with a source.

must only panic explicitly

import ./span { Span }

pub type Cause<Mode: Owned, Problem: Owned, Complaint: Owned> =
  | failed(Problem)       // An error token, where the recognizer failed.
  | stalled               // An error token, where the recognizer consumed nothing.
  | unclosed(Mode)        // A mode that never closes. The span is its opener's.
  | complaint(Complaint)  // The parser complained.

// One entry of a reader's list.
pub data Diagnostic<Mode: Owned, Problem: Owned, Complaint: Owned> {
  span: Span,
  cause: Cause<Mode, Problem, Complaint>,
}
