// The stage, and every rule about what may happen on it.
import ./clash { Track }
import ./cue { Cue }
import ./limits
import ./piece { Design, Hung, Piece }
import ./plan { Plan }
import ./pose { Pose }
import ./refusal { Refusal }
import ./winch { Winch }

const max_winches = 256

pub type Stage {
  pub readonly winches: Map<Text, Winch> = Map(),
  pub readonly pieces: List<Hung> = [],
}

pub fn Stage.new() -> Stage { Stage {} }

fn Stage.find_winch(self, name: Str) -> read Winch {
  @winches.get(name) else fail Refusal.unknown("winch", name)
}

pub fn Stage.find_piece(self, name: Str) -> read Hung { piece.find(@pieces, name) }

pub fn Stage.piece_on(self, winch: Str) -> read Hung? {
  @pieces.first_where(hung => hung.piece.hangs_from(winch))
}

// ## Rigging

pub fn Stage.add_winch(edit self, take winch: Winch) {
  if @winches.has(winch.name) { fail Refusal.exists("winch", winch.name) }
  if @winches.size >= max_winches { fail Refusal.full("winches", max_winches) }
  @winches[winch.name] = winch
}

fn Stage.free_winch(self, name: Str) -> read Winch {
  if @piece_on(name) is some(hung) { fail Refusal.in_use(hung.piece.name, name) }
  @find_winch(name)
}

pub fn Stage.remove_winch(edit self, name: Str) {
  _ = @free_winch(name)
  @winches.retain((each, _) => each != name)
}

pub fn Stage.hang(edit self, design: Design, height: F64) {
  if @pieces.any(hung => hung.piece.name == design.name) {
    fail Refusal.exists("piece", design.name)
  }

  piece = Piece(design, design.winches.map(name => @free_winch(name)))
  hung = Hung { piece: Frozen.of(piece), pose: Pose { height } }
  limits.check_pose(hung.piece, hung.pose)
  clash.check([Track.still(hung)], @pieces.map(Track.still))
  @pieces.push(hung)
}

pub fn Stage.remove_piece(edit self, name: Str) {
  _ = @find_piece(name)
  @pieces.retain(hung => hung.piece.name != name)
}

// ## Cues

// Plans cues one after another, each from where the last would end, and moves nothing.
pub fn Stage.rehearse(self, cues: [Cue]) -> List<Plan> {
  var pieces = copy @pieces, plans = List<Plan>()
  for cue in cues {
    plan = Plan(cue, pieces) catch refusal { fail Refusal.in_cue(cue.name, refusal) }
    plan.place(edit pieces, plan.length())
    plans.push(plan)
  }

  plans
}
