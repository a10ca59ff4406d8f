// Conditions as the planner wrote them.

import ./expr { Expr }
import ./lp_text { Sense }

// Compares an expression with zero.
pub type Condition { internal difference: Expr, internal sense: Sense }
