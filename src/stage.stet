// The stage, and every rule about what may happen on it.
import ./refusal { Refusal }
import ./winch { Winch }

const max_winches = 256

pub type Stage { pub readonly winches: Map<Text, Winch> = Map() }

pub fn Stage.new() -> Stage { Stage {} }

pub fn Stage.add_winch(edit self, take winch: Winch) {
  if @winches.has(winch.name) { fail Refusal.exists("winch", winch.name) }
  if @winches.size >= max_winches { fail Refusal.full("winches", max_winches) }
  @winches[winch.name] = winch
}
