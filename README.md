# Theater scenery hoists
A TCP server that plays the winches above a stage, so that a set designer can try a scene change before anything is hung. It coordinates the winches' speeds, works out tilt and rope loads, predicts clashes, and reports heights, snags and slack ropes. It's a simulator, and no substitute for a rigger's calculations: see [what the physics leaves out](#what-the-physics-leaves-out).

    stet build
    tmp/main --port 7400

Then, in another terminal, play a short scene change:

    examples/desk.sh 7400 < examples/forest.txt

Without the file, the desk takes requests as you type them. After a GO it holds the button and reads nothing until the cue ends, so to stop, press Ctrl-C. If a STOP ends its cue, the desk sends nothing more, says why, and exits with a failure. A STOP that comes between its cues ends none of them, and is no reason to give up. If a piece is halted in its cue, the desk holds until that cue ends, and then gives up as after a STOP.

Once a fault or a lapsed hold has ended one of its cues, or any request but CHECK or GAPS has been refused, the desk sends no further GO from a file or a pipe. It sends other requests as usual, and on reaching a GO, it says why and exits with a failure. At a terminal, it leaves that choice to you.

The server listens only on this machine, has no sign-in, and saves nothing.

## The protocol
A request is a line that ends in a newline, and `#` starts a comment. The reply is `OK`, or `ERR` with a reason, in which case nothing has changed. CHECK, GAPS and STATUS answer `OK n` and then n lines. A line that doesn't begin with a command closes the connection. A connection's requests are taken in order, and a long CHECK or GAPS can take seconds. That delays no other connection, so send holds and an urgent STOP or HALT on another.

Numbers are metres, kilograms and seconds, with up to three decimals. x runs across the stage, y upstage, and z up from the floor.

| Request | What it does |
|-|-|
| `WINCH name at=x,y,z capacity=kg speed=m/s` | Rigs a winch. It's a `clash`, with `time=0.0`, if a piece is there or a running cue has yet to take one there. |
| `PIECE name on=winch,... size=x,y,z weight=kg height=m` | Hangs a box, level, with a rope straight down from each winch to its top. Add `at=x,y` if its center isn't under the middle of its ropes, and `balance=x,y,z` for how far its center of gravity is from its center. |
| `FIXED name at=x,y size=x,y,z height=m` | Places an upright box that never moves, centered on `at`, with its underside at `height`. It's a `clash`, with `time=0.0`, if it's in a piece's way now or anywhere that a running cue has yet to take one. Fixed things share their names with pieces, and aren't checked against each other or idle winches. |
| `CUE name piece to=height; piece ...` | Loads a cue, or replaces one. Each piece may have a `time=s`, and a `wait=s` before it starts. |
| `REMOVE winch name`, `REMOVE piece name`, `REMOVE fixed name`, `REMOVE cue name` | Takes one away. |
| `CHECK cue ...` | Tries cues in order, from where the pieces are, and moves nothing. It lists each move's time and final tilt, and each rope's top speed and greatest load. |
| `GAPS cue ...` | Tries cues as CHECK does, with the same refusals, and lists their tight spots, as described below. |
| `HOLD`, `HOLD stamp` | The hold-to-run signal, described below. |
| `GO cue` | Checks a cue and starts it. Several can run at once. |
| `RELEASE` | Lets go, which stops this connection's cues. So does hanging up. |
| `STOP` | Stops everyone's cues, and ends everyone's hold. |
| `HALT piece` | Stops one piece, and lets the rest of its cue go on if it can, as described below. |
| `FAULT winch`, `RESET winch` | Makes a winch fail, and clears any kind of fault. |
| `OBSTRUCT winch height`, `CLEAR winch` | Puts something unforeseen in a rope's way, and takes it out. Rising into it is a `snag` fault, and landing on it is a `slack` fault. |
| `STATUS` | Lists the running cues, each piece's height and tilt, each winch's height, load and fault, and each fixed thing's `height` and `top`. |
| `WATCH` | Asks for `EVENT` lines, which come between replies: `started`, `done`, `stopped`, `halted`, `fault`, `reset`, and ten times a second, each moving `piece`. |

**Heights and tilt.** A piece's height is that of its underside when it's level, and a rope's is measured in the same way. To tilt a piece, give heights for some of its ropes, as in `to=left:6,right:7`, and the others follow. `tilt=7.2,0.0` is the degrees by which it rises toward +x and +y, and `lowest` is the height of its lowest corner.

**Rows and twists.** Seen from above, ropes that are all within 5 mm of their least-squares line are a row, which can tilt its piece only along that line. A cue's heights that are all within 5 mm of their least-squares plane are accepted and evened out, and any others are a `twist`. Exactly 5 mm is within 5 mm.

**Clearance.** PIECE and FIXED may have `clear=m`, from 0 to 5. It's 0 by default, and for an idle winch. Every pair that mustn't touch must also keep the larger of their two clearances, by the shortest straight line between them. A piece's ropes have its clearance, and it needs none from the floor or its own winches. Level things side by side may be exactly their clearance apart, unless they touch. Otherwise up to 2 mm more may be refused too.

**Platforms.** Scenery may land on a fixed thing that has `platform=yes`. While a piece's lowest corner is at or above that top, the two need no clearance and have no gap to report, so the piece can rest on it exactly, as on the floor. At other times it's like any fixed thing.

**Tight spots.** GAPS has a line for each pair that comes within 1 m during a cue that names either of them:

    gap wall with=bridge distance=0.100 cue=in time=1.5

`with` is a piece or a fixed thing, and an idle winch has `winch` in its place. It measures all that the clash check covers, with ropes, waits, and everywhere that a running cue has yet to go. `distance` is the pair's least over those cues, or up to 2 mm more, and `cue` and `time` give a moment when they're that far apart. The line begins with whichever of the two comes first in that cue. Lines go by distance, least first, and then by their two names.

**Speeds.** A move speeds up for a second, cruises, and slows down for a second, with its winches in proportion. The moves in a cue that have no `time` all take the shortest time that suits every one of their winches and ropes.

**Loads.** STATUS and events give loads as if the piece were still. A cue also allows for the piece accelerating as its fastest rope does, and for turning it. A move's effort along x, in kilogram-metres, is

    weight × (x size² + z size²) ÷ 9 × change in x slope ÷ (time − 1) ÷ 9.81

and likewise along y, where a slope is the sine of a tilt. The ropes share the two efforts as they would an off-center weight on the level piece, and each share counts as positive. A rope's load in a cue is its greatest still load on the way, times (1 + acceleration ÷ 9.81), plus its share. It's slack unless its least still load, times (1 − acceleration ÷ 9.81), is above its share. That share is an estimate, and a real rope may carry far more or go slack: see [where the allowance for turning falls short](#where-the-allowance-for-turning-falls-short).

**Holding.** Every HOLD is answered with a new stamp, as in `OK 481516234 held=yes running=1`. Quote the latest stamp within half a second, and you're holding for the next half second. So send a bare `HOLD` to begin, and then `HOLD stamp` about five times a second. A signal that was delayed on the way, or sent ahead of time, doesn't count. Nor does a stamp from before a STOP, which gets `held=no` and a new stamp.

**Stopping.** A fault stops its winch's whole cue. When a cue stops at an obstacle, each of its ropes gets its `snag` or `slack` if its wait is over, its target is past its own obstacle, and it's within half a millimetre of that obstacle. A cue that has stopped, for any reason, is over. A new GO plans it again from where its pieces are.

**Halting.** HALT stops a piece at once and takes it out of its running cue, even if it's waiting or has arrived. Anyone may send it, without a hold, and words after the name are ignored. It's no fault, ends no hold, and changes nothing if the piece is in no running cue. Watchers get the piece's last `EVENT piece`, and then `EVENT halted moon cue=in`. It's now like any other still piece, and the loaded cue still names it.

The rest of the cue keeps its paths and times, under the same hold. It's done when its last remaining move ends, which is now its `time` in STATUS. But it ends at once, with `EVENT stopped in reason=halt`, if:
- No other piece has any further to go.
- The halted piece is in the way, as when another was following it. That's judged as a `clash` or `too-close` is, over all that the cue has yet to do.

| A piece or a cue is refused with | If |
|-|-|
| `overload`, `slack` | A rope would carry more than its winch's capacity, or would carry nothing, allowing for acceleration and turning. |
| `clash` | A piece or one of its ropes would touch another piece, one of its ropes or a fixed thing, which is always the `with`. `rope` names the rope's winch, and the first piece's if both are ropes. With `winch` in place of `with`, the piece would touch a winch that holds nothing. Ropes aren't checked against those. Coming inside the pair's clearance is a clash too, and if that isn't 0, `clear` gives it. `time` is how far into the cue they clash, to the tenth of a second and within 2 mm, and resting on a platform is no clash. If there are several clashes, the one that's named may not be the first. A cue has to keep clear of everywhere that a running cue has yet to go, since either may stop. For one piece to follow another, put both in one cue. |
| `too-close` | Pieces, ropes, fixed things or idle winches stay so close for so long that a clash couldn't be ruled out in time. All of a cue's close pairs count toward that. |
| `too-fast` | The time is too short for a winch. |
| `floor`, `grid`, `tilt` | A corner would go below the floor or above one of the piece's winches, or the tilt would be over 30 degrees. |
| `lean` | A rope would at some point be over 5 degrees from the vertical, as when a steep piece is near the grid. |
| `twist` | The ropes' heights would bend the piece. |
| `out-of-reach`, `unbalanced` | A winch isn't above the piece, or the center of gravity isn't below its single rope or row of ropes. |
| `no-hold`, `faulted`, `busy` | You aren't holding, a winch has a fault, or the piece is in a running cue. |

## What the physics leaves out
Pieces are rigid boxes, and loads are those of vertical, equally stretchy ropes. A cue can pass here and still fail on a real stage, because these aren't modeled:
- Swing.
- The shock of a sudden stop. Here a stop is instant, and adds no load.
- The effects of a lean within 5 degrees, on a rope's load and on where its piece hangs.
- The harder turning of a piece whose weight is at its ends. Every piece turns as a solid, even box.
- How a tilt about one axis changes the effort of turning about the other, as follows.

### Where the allowance for turning falls short
The ropes share the effort of turning as if the piece were level, and each axis is taken by itself. So a cue can pass, and still overload a rope or let one go slack, when a piece on three or more ropes changes its tilt. The shortfall is large for quick, steep tilts about both axes, even from level, and above all for a long piece whose ropes are close together across it. Such moves have needed twice the listed load and more, and no worst case is known.

    WINCH a at=-2,0,18 capacity=250 speed=1
    WINCH b at=2,0,18 capacity=250 speed=1
    WINCH c at=0,0.3,18 capacity=125 speed=1
    PIECE truss on=a,b,c size=16,0.4,0.2 weight=300 height=8
    CUE tip truss to=a:7.2,b:8.8,c:7.94

This cue takes 2 s, and passes with 108.6 kg listed for c, a 125 kg winch. By Newton's laws, on the path that's played, c carries 165.0 kg and b goes slack. The real load depends on how the piece would swivel, which the server can't know.

**A longer `time` helps.** With `time=10`, that cue lists 101.0 kg for c, which carries 99.9 kg.

Two kinds of move are safe from this, as far as tests on random pieces show:
- A move that doesn't change the piece's tilt.
- Any move of a piece on just two ropes, in a line along x or along y.

Don't count on any other. A 24 m truss on ropes 5 cm out of line falls a little short at under 5 degrees. So does the middle rope of a row of three along x, when a tall piece tips from one side to the other.

## What's proved
The claims are mostly in src/stage.stet, src/plan.stet and src/gaps.stet, and those about connections are in src/main.stet, src/state.stet and src/talk.stet. A limit allows a billionth for rounding.

**The rig.** A piece is hung with the size, weight, clearance and height that were asked for, and has a rope from each winch that was named, and no other. Placing its center and its center of gravity is only tested. A fixed thing stays as it was placed until it's removed, and never has a piece's name.

**Loads and speeds.** In every running cue, each rope's calculated peak load, with acceleration and turning, and its top speed are within its own winch's limits, and its calculated least load is above nothing. Where a piece is hung, and where a cue ends, every rope is taut and within its capacity. Calculating those loads and speeds is only tested, as is that a moving piece keeps to them.

**Lean.** Where a cue ends, no rope's calculated lean is over the limit, and every running cue has passed the search for a greater lean on the way. That calculation, its 5 degrees and that search are only tested.

**Contact and clearance.** The search for clashes leaves nothing out. These have all been found to keep their clearance, where they are and wherever a running cue could yet stop them:
- Every two pieces, with their ropes.
- Every piece and every idle winch.
- Every piece, with its ropes, and every fixed thing, except while a platform allows otherwise.

The geometry that finds this is only tested: how much space a moving part needs, how far apart two such spaces are, and how low a corner gets.

**Tight spots.** GAPS is refused exactly when CHECK is. When it measures two parts it skips no moment, and a later cue never drops a pair or raises its distance. Choosing which pairs and ropes to measure is only tested, and so is the measuring. So it isn't proved that every close pair is listed, that a distance is within 2 mm, or that a line's `cue`, `time` and order are right.

**Faults.** A piece with a fault on any of its winches is in no running cue, and doesn't move at all. Only a reset clears a fault.

**Obstacles.** No rope is ever past its obstacle. A cue that would take one past stops a microsecond short. That rope's winch gets a `snag` if the obstacle is overhead, or else a `slack`. So does that of each other rope in the cue whose wait is over, whose target is past its own obstacle, and which would have been within half a millimetre of it in that microsecond. No other fault comes by itself. An OBSTRUCT for an obstacle that's already there leaves it on the same side of the rope.

**Holding.**
- A piece moves only while it's in a running cue, and a cue runs only while the operator who started it is holding. However late the server is, no cue's clock is taken past the moment when that hold ran out.
- A hold lasts half a second at most, and only a signal that quotes that operator's latest stamp, within half a second, renews it. That a stamp can't be guessed isn't proved.
- Only GO sets a piece going, so nothing resumes by itself. STOP ends every cue, and RELEASE ends all of its operator's.
- STOP also ends every hold, and discards every stamp.

**Halting.**
- HALT succeeds for any hung piece and no other name, and leaves that piece in no running cue, so it doesn't move until a new GO names it. It changes no hold or fault, and nothing at all if the piece was in no running cue.
- Every other cue keeps running, and whatever keeps moving has the same path, timing and operator. All that's proved above about contact and clearance holds after a HALT too.
- Judging whether the rest of the cue can go on, or has to end, is only tested.

**Cues do run.**
- The stage starts a cue whenever its operator is holding, its pieces are idle and have no fault, and it passes the checks of its targets, moves and clashes. That those checks pass every good cue is only tested.
- A cue starts from where its pieces are, with the waits and times that it asks for. It runs until they're at their targets, unless it meets an obstacle, one of its winches has a fault, its hold ends, there's a STOP, or one of its pieces is halted. Working out a target from `to=`, and choosing a time for a move that has none, are only tested.
- A move's calculated progress never goes backward. Turning that into a height along the way is only tested.

**Connections.**
- A request acts on the stage only after bringing it up to the time that the clock has just given.
- Each connection is a new operator, and its HOLD, GO and RELEASE act for no other. When the connection ends, that operator lets go.
- Only a HOLD signals, only a GO starts a cue, and only a STOP ends them all. Only a FAULT, RESET or CLEAR of that winch trips, resets or clears one, and only a HALT of that piece halts one.
- Once they've been read, HOLD, STOP, HALT, RELEASE and FAULT always reach the stage. That they're read promptly is only tested.

**What all of these leave out.** These jobs are only tested:
- Reading a request, and wording replies and events.
- Passing a request on to the stage, apart from what's listed under Connections.
- Storing a cue, and finding it by its name.
- Having CHECK answer as GO would. What's proved above is about cues that run.

The proofs don't rule out a panic, which drops the request's change and ends its connection.

## What's only tested
- **Loads and speeds** are compared with hand calculations, the balance of forces, and a separate model, on random pieces whose winches all differ. The quickest moves are also tried against Newton's laws for a solid, even box: on widely spread ropes, and for pieces of any shape in the two kinds of move that are [called safe](#where-the-allowance-for-turning-falls-short).
- **Rows and twists** are tried at exactly 5 mm and beyond it, and random rigs have to get the same answer wherever they're moved.
- **Leans** are compared with that model all along random moves that start and end near the limit.
- **Clashes** are compared with a separate model of contact, on random rigs: along one cue, and for two cues at every pair of stopping places, about 10 cm apart. WINCH, PIECE and GO are tried with idle winches among the pieces. Ropes that hang close together are watched for changing sides. A refusal has to be for at least a near miss.
- **Clearances and gaps** are compared with that model's least distance, as a random piece passes a fixed thing, a platform, an idle winch, or a piece that's still, in the same cue or in a running one. Any larger clearance has to be refused, and one that's 2 mm smaller has to pass. The pair has to clash at a refusal's `time`.
- **Obstacles** are put in the way of random cues, about where several ropes will be at once, and the faults and slack ropes are compared with a separate model.
- **Halts** are tried on random cues whose pieces follow one another. The rest has to move exactly as on a stage with no HALT, and the cue has to end if the model sees contact ahead, and otherwise only for a near miss or when the rest has arrived.
- **Random sessions** check contact, speeds, loads and arrivals by that model, every 50 ms. Their loads count speeding up and slowing down, but not turning, or the instant stop of a cue that's cut short.
- **Examples** cover the `floor`, `grid`, `tilt` and `twist` limits, reading requests, replies and events, CHECK, connections that act at once or stop reading, and the desk.
- **The largest stage** is tried on the built server, where the hardest GOs and HALTs have to be answered within a hold, and another connection has to keep its hold all through the GAPS with the most lines.
