// How the clauses of one revision correspond to those of the other.
import ./clauses { Outline }

// Without `--clauses`, neither revision has any.
pub data Renumbering { olds: Outline = Outline {}, news: Outline = Outline {} }
