// Why a request was refused. A refused request changes nothing.

pub type Refusal =
  | syntax(problem: Text)
  | exists(kind: Text, name: Text)
  | full(kind: Text, limit: Int)
