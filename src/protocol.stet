// Turns a line into a request.
import vectors { vec2, vec3 }
import ./cue { Cue, Order, RopeHeight, Target }
import ./fields { Fields, Quantity, read_name, read_names }
import ./fixed { Fixed }
import ./piece { Design }
import ./refusal { Refusal }
import ./winch { Winch }

pub const max_line_size = 32 << 10  // Enough for a cue that gives a height for every rope.
const max_cues_checked = 100

pub type Request =
  | add_winch(Winch)
  | hang(Design, height: F64)
  | add_fixed(name: Text, Fixed)
  | load(Cue)
  | rehearse(cues: List<Text>)
  | find_gaps(cues: List<Text>)
  | remove_cue(Text)
  | remove_winch(Text)
  | remove_piece(Text)
  | remove_fixed(Text)
  | hold(stamp: Int?)
  | release
  | go(cue: Text)
  | stop
  | halt(piece: Text)
  | trip(winch: Text)
  | reset(winch: Text)
  | obstruct(winch: Text, height: F64)
  | clear_obstacle(winch: Text)
  | watch
  | status

// The first word of each request, and how the whole request is written.
pub table Verb | usage: Str {
  winch        | "WINCH name at=x,y,z capacity=kg speed=m/s"
  piece        | "PIECE name on=winch,... size=x,y,z weight=kg height=m [at=x,y] [balance=x,y,z] [clear=m]"
  fixed        | "FIXED name at=x,y size=x,y,z height=m [clear=m] [platform=yes]"
  cue          | "CUE name piece to=height|winch:height,... [time=s] [wait=s] [; piece ...]"
  check        | "CHECK cue ..."
  gaps         | "GAPS cue ..."
  remove       | "REMOVE winch|piece|fixed|cue name"
  hold         | "HOLD [stamp]"
  release      | "RELEASE"
  go           | "GO cue"
  stop         | "STOP"
  halt         | "HALT piece"
  fault        | "FAULT winch"
  reset        | "RESET winch"
  obstruct     | "OBSTRUCT winch height"
  clear        | "CLEAR winch"
  watch        | "WATCH"
  status       | "STATUS"
}

// Returns the line's words, without any comment.
pub fn words_of(line: Str) -> List<Str> { line.cut('#').0.words().list() }

pub fn parse(verb: Verb, words: [Str]) -> Request {
  match (verb, words) {
    (:winch, [name, ..]) => :add_winch(parse_winch(name, words[1..]))
    (:piece, [name, ..]) => parse_piece(name, words[1..])
    (:fixed, [name, ..]) => :add_fixed(read_name(name), parse_fixed(words[1..]))
    (:cue, [name, _, ..]) => :load(parse_cue(name, words[1..]))
    (:check | :gaps, [_, ..]) if words.size > max_cues_checked =>
      fail Refusal.full("cues", max_cues_checked)
    (:check, [_, ..]) => :rehearse(words.map(read_name))
    (:gaps, [_, ..]) => :find_gaps(words.map(read_name))
    (:remove, ["cue", name]) => :remove_cue(read_name(name))
    (:remove, ["winch", name]) => :remove_winch(read_name(name))
    (:remove, ["piece", name]) => :remove_piece(read_name(name))
    (:remove, ["fixed", name]) => :remove_fixed(read_name(name))
    (:hold, []) => :hold(none)
    (:hold, [word]) if word.parse_digits(10) is some(stamp) => :hold(stamp)
    (:release, _) => :release  // A request to stop is obeyed, whatever follows it.
    (:stop, _) => :stop
    (:halt, [name, ..]) => :halt(read_name(name))
    (:go, [name]) => :go(read_name(name))
    (:fault, [name]) => :trip(read_name(name))
    (:reset, [name]) => :reset(read_name(name))
    (:obstruct, [name, height]) =>
      :obstruct(read_name(name), Quantity.height.read("height", height))
    (:clear, [name]) => :clear_obstacle(read_name(name))
    (:watch, []) => :watch
    (:status, []) => :status
    else => fail Refusal.syntax("write {verb.usage}")
  }
}

fn parse_winch(name: Str, words: [Str]) -> Winch {
  fields = Fields(words, ["at", "capacity", "speed"])
  at = fields.numbers("at", [:position, :position, :length])
  Winch {
    name: read_name(name),
    at: vec3(at[0], at[1], at[2]),
    capacity: fields.number("capacity", :weight),
    speed: fields.number("speed", :speed),
  }
}

fn parse_piece(name: Str, words: [Str]) -> Request {
  fields = Fields(words, ["on", "size", "weight", "height", "at", "balance", "clear"])
  size = fields.numbers("size", [:length, :length, :length])
  var design = Design {
    name: read_name(name),
    size: vec3(size[0], size[1], size[2]),
    weight: fields.number("weight", :weight),
    winches: read_names(fields.text("on").split(',').list()),
    clearance: parse_clearance(fields),
  }

  if fields.has("at") {
    at = fields.numbers("at", [:position, :position])
    design.at = vec2(at[0], at[1])
  }

  if fields.has("balance") {
    balance = fields.numbers("balance", [:position, :position, :position])
    if any axis in 0..3 { balance[axis].abs() > size[axis] / 2.0 } {
      fail Refusal.syntax("balance has to be inside the piece")
    }

    design.balance = vec3(balance[0], balance[1], balance[2])
  }

  :hang(design, fields.number("height", :height))
}

fn parse_fixed(words: [Str]) -> Fixed {
  fields = Fields(words, ["at", "size", "height", "clear", "platform"])
  at = fields.numbers("at", [:position, :position])
  size = fields.numbers("size", [:length, :length, :length])
  low = vec3(at[0] - size[0] / 2.0, at[1] - size[1] / 2.0, fields.number("height", :height))
  Fixed {
    low,
    high: low + vec3(size[0], size[1], size[2]),
    clearance: parse_clearance(fields),
    is_platform: fields.is_yes("platform"),
  }
}

fn parse_clearance(fields: Fields) -> F64 {
  if fields.has("clear") { fields.number("clear", :clearance) } else { 0.0 }
}

fn parse_cue(name: Str, words: [Str]) -> Cue {
  orders = words.join(" ").split(';').map(part => parse_order(part.words().list()))
  _ = read_names(orders.map(order => order.piece[..]))
  Cue { name: read_name(name), orders }
}

fn parse_order(words: [Str]) -> Order {
  piece = words.first() else fail Refusal.syntax("a piece is missing beside a ';'")
  fields = Fields(words[1..], ["to", "time", "wait"])
  Order {
    piece: read_name(piece),
    target: parse_target(fields.text("to")),
    wait: fields.duration("wait", :wait) else 0s,
    time: fields.duration("time", :time),
  }
}

fn parse_target(text: Str) -> Target {
  if not text.has(':') { return :level(Quantity.height.read("to", text)) }
  heights = text.split(',').map(part => {
    (winch, rest) = part.cut(':')
    height = rest else fail Refusal.syntax("write each rope's height as winch:height")
    RopeHeight { winch: read_name(winch), height: Quantity.height.read("to", height) }
  })

  _ = read_names(heights.map(given => given.winch[..]))
  :by_ropes(heights)
}
