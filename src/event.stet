// What the stage has to tell those who are watching it.
import ./fault { Fault }
import ./plan { Plan }

// Why a cue is no longer running.
pub type Ending = done | hold_lapsed | released | stop | fault

pub type Event =
  | started(cue: Text)
  | ended(Frozen<Plan>, Ending)
  | faulted(winch: Text, Fault)
  | reset(winch: Text)
