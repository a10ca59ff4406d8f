// Conditions as the planner wrote them.

import ./expr { Expr }
import ./lp_text { Sense }

pub type Condition { internal form: Form }

// A comparison is between its expression and zero.
internal type Form = comparison(Expr, Sense) | all_of(List<Condition>) | any_of(List<Condition>)

pub fn all_of(take parts: List<Condition>) -> Condition { Condition { form: :all_of(parts) } }
pub fn any_of(take parts: List<Condition>) -> Condition { Condition { form: :any_of(parts) } }
