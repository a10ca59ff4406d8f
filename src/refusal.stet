// Everything that the package fails with.

pub type Side = lower | upper

// `within` is the name of the constraint or the variable that was refused, or "objective".
pub type Refusal = | too_large(within: Text, number: Text)

pub Refusal is Shown {
  fn text(self) -> Text {
    match self {
      :too_large(within, number) => "{within} needs {number}, which solvers would read as infinity"
    }
  }
}
