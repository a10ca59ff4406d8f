// What a name in a file stands for.
pub type Meaning =
  // A declared variable. The key is as it prints, or none if the variable has no key.
  | variable(family: Text, key: Text?)
  // A variable that was added to rewrite a constraint.
  | helper(constraint: Text)
  // One of the rows that a constraint became.
  | row(constraint: Text)
  | objective
  // The column that's always 1, or the row that keeps it there.
  | constant
