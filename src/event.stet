// What the stage has to tell those who are watching it.
import ./fault { Fault }
import ./piece { Hung }
import ./plan { Plan }

// Why a cue is no longer running.
pub type Ending = done | hold_lapsed | released | stop | fault | halt

pub type Event =
  | started(cue: Text)
  | halted(Hung, cue: Text)
  | ended(Frozen<Plan>, Ending)
  | faulted(winch: Text, Fault)
  | reset(winch: Text)
