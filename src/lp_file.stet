// A model's text.

import ./lp_text { Program }

pub type LpFile { pub readonly text: Text }

internal fn LpFile.new(program: Program) -> LpFile { LpFile { text: program.write().text } }
