// Rewrites one constraint or objective in terms of a model's columns.

import ./expr { Expr, Variable }
import ./linear { Linear, Term }
import ./lp_text { Column }
import ./refusal { Refusal }

internal type Rewriter { known: [Column] }

internal fn Rewriter.new(known: [Column]) -> Rewriter { Rewriter { known } }

internal fn Rewriter.linear(self, expression: Expr) -> Linear {
  var terms = List<Term>()
  for term in expression.terms {
    terms.push(Term { column: @column_of(term.variable), coefficient: term.coefficient })
  }

  Linear(terms, expression.constant)
}

fn Rewriter.column_of(self, variable: Variable) -> Size {
  if @known.get(variable.column)?.label != variable.label {
    fail Refusal.unknown_variable(variable.label)
  }

  variable.column
}
