// Words everything that the server says.
import ./refusal { Refusal }
import ./stage { Stage }

fn kilograms(weight: F64) -> Text { weight.to_fixed(1) }

// A reply of several lines begins by saying how many follow.
fn listing(lines: [Text]) -> Text { "OK {lines.size}" + lines.map(line => "\n{line}").join("") }

pub fn refused(refusal: Refusal) -> Text {
  match refusal {
    :syntax(problem) => "ERR syntax {problem}"
    :exists(kind, name) => "ERR exists {kind}={name}"
    :full(kind, limit) => "ERR full {kind}={limit}"
  }
}

pub fn status(stage: Stage) -> Text {
  listing(stage.winches.map((name, winch) => "winch {name} capacity={kilograms(winch.capacity)}"))
}
