// Turns a line into a request.
import vectors { vec3 }
import ./fields { Fields, read_name }
import ./refusal { Refusal }
import ./winch { Winch }

pub type Request = add_winch(Winch) | status

// The first word of each request, and how the whole request is written.
pub table Verb | usage: Str {
  winch        | "WINCH name at=x,y,z capacity=kg speed=m/s"
  status       | "STATUS"
}

// Returns the line's words, without any comment.
pub fn words_of(line: Str) -> List<Str> { line.cut('#').0.words().list() }

pub fn parse(verb: Verb, words: [Str]) -> Request {
  match (verb, words) {
    (:winch, [name, ..]) => :add_winch(parse_winch(name, words[1..]))
    (:status, []) => :status
    else => fail Refusal.syntax("write {verb.usage}")
  }
}

fn parse_winch(name: Str, words: [Str]) -> Winch {
  fields = Fields(words, ["at", "capacity", "speed"])
  at = fields.numbers("at", [:position, :position, :length])
  Winch {
    name: read_name(name),
    at: vec3(at[0], at[1], at[2]),
    capacity: fields.number("capacity", :weight),
    speed: fields.number("speed", :speed),
  }
}
