// What the user is told in place of digits, and the exit code that goes with it.
import scan

pub table Verdict | label: Str   | exit_code: u8 {
  undefined       | "undefined"  | 1
  too_large       | "too large"  | 1
  unreadable      | "can't read" | 2
  undecided       | "undecided"  | 3
}

// Why there are no digits, or no more of them.
pub data Refusal { verdict: Verdict, reason: Text }

pub Refusal is Shown {
  fn text(self) -> Text { "{@verdict.label}: {@reason}" }
}

pub fn unreadable(error: scan.ParseError) -> Refusal {
  Refusal { verdict: :unreadable, reason: "column {error.column}: {error.message}" }
}
