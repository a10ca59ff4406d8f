// The kinds of number that a planner can give.

import ./number { Number }
import ./refusal { Refusal }

// An Int, an F64 or a Decimal. Each stands for the number that it prints as, so 0.1 is one tenth.
pub trait Numeric { internal printed(self) -> Text }

Int is Numeric {
  fn printed(self) -> Text { "{self}" }
}

F64 is Numeric {
  fn printed(self) -> Text { "{self}" }
}

every Decimal is Numeric {
  fn printed(self) -> Text { "{self}" }
}

internal fn exact(number: any Numeric) -> Number {
  Number.parse(number.printed()) else fail Refusal.not_finite(number.printed())
}
