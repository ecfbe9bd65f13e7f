# Theater scenery hoists
This program lets a set designer try a scene change before anything is hung. It's a TCP server that plays the winches above a stage. You tell it where the winches and the scenery are, and write cues that move the scenery. It coordinates the winches' speeds, works out tilts and rope loads, and refuses a cue that would overload a rope or bring two things into contact. Then it runs the cue for as long as you hold the button, and reports heights, snags and slack ropes.

**A real rope can carry far more than the load that's listed here.** This is a simulator, and no substitute for a rigger's calculations. Before you rely on a load, read [what the physics leaves out](#what-the-physics-leaves-out), above all if a piece on three or more ropes changes its tilt.

## A first scene change
Build the server and start it. It listens only on this machine, has no sign-in, and saves nothing.

    stet build
    tmp/main --port 7400

In another terminal, start the example desk, which sends what you type and holds the button for you.

    examples/desk.sh 7400

Type each line that follows a `>`, and you'll get the replies that are shown. First rig three winches on an 18 m grid. Hang a wall on the floor from two of them, and a cloud above it from the third.

    > WINCH l at=-4,5,18 capacity=250 speed=1
    OK
    > WINCH r at=4,5,18 capacity=250 speed=1
    OK
    > WINCH s at=0,5,18 capacity=60 speed=1
    OK
    > PIECE wall on=l,r size=10,0.2,5 weight=300 height=0
    OK
    > PIECE cloud on=s size=3,0.2,1 weight=25 height=7
    OK

Load a cue that flies the wall out to 4 m, and check it. The wall would hit the cloud after 2.5 seconds.

    > CUE out wall to=4
    OK
    > CHECK out
    ERR clash piece=wall with=cloud time=2.5 cue=out

The cue passes if the cloud goes too. CHECK then lists how long it takes, and each rope's top speed and greatest load.

    > CUE out wall to=4; cloud to=11
    OK
    > CHECK out
    OK 6
    cue out time=5.000
    move wall height=4.000 lowest=4.000 tilt=0.0,0.0 wait=0.000 time=5.000
    rope l speed=1.000 load=165.3 capacity=250.0
    rope r speed=1.000 load=165.3 capacity=250.0
    move cloud height=11.000 lowest=11.000 tilt=0.0,0.0 wait=0.000 time=5.000
    rope s speed=1.000 load=27.5 capacity=60.0

Now run it. While it runs, you'll also see an `EVENT piece` line with each piece's height, ten times a second. To let go of the button and stop the cue, press Ctrl-C.

    > GO out
    OK
    EVENT started out
    EVENT done out

The desk can also play a file. This one tilts a piece, and then lands it on a ladder.

    examples/desk.sh 7400 < examples/forest.txt

The rest of this page describes the [requests](#requests), [how the stage behaves](#how-the-stage-behaves), the [refusals](#refusals), the [events](#events) and the [desk](#the-example-desk). It ends with the [known limits](#known-limits), and [what's proved and what's only tested](#whats-proved-and-whats-only-tested). NOTES.md has the finer rules.

## Requests
A request is a line that ends in a newline, and `#` starts a comment. The reply is `OK`, or a [refusal](#refusals) that begins with `ERR`, in which case nothing has changed. CHECK, GAPS and STATUS answer `OK n` and then n lines. A connection's requests are taken in order, and a long CHECK or GAPS can take seconds. That delays no other connection, so send holds and an urgent STOP or HALT on another.

Numbers are metres, kilograms and seconds, with up to three decimals. x runs across the stage, y upstage, and z up from the floor.

| Request | What it does |
|-|-|
| `WINCH name at=x,y,z capacity=kg speed=m/s` | Rigs a winch. It's a `clash`, with `time=0.0`, if a piece is there or a running cue has yet to take one there. |
| `PIECE name on=winch,... size=x,y,z weight=kg height=m` | Hangs a box, level, with a rope straight down from each winch to its top. Add `at=x,y` if its center isn't under the middle of its ropes, and `balance=x,y,z` for how far its center of gravity is from its center. |
| `FIXED name at=x,y size=x,y,z height=m` | Places an upright box that never moves, centered on `at`, with its underside at `height`. It's a `clash`, with `time=0.0`, if it's in a piece's way now or anywhere that a running cue has yet to take one. Fixed things share their names with pieces, and aren't checked against each other or idle winches. |
| `CUE name piece to=height; piece ...` | Loads a cue, or replaces one. Each piece may have a `time=s`, and a `wait=s` before it starts. |
| `REMOVE winch name`, `REMOVE piece name`, `REMOVE fixed name`, `REMOVE cue name` | Takes one away. |
| `CHECK cue ...` | Tries cues in order, from where the pieces are, and moves nothing. It lists each move's time and final tilt, and each rope's top speed and greatest load. |
| `GAPS cue ...` | Tries cues as CHECK does, with the same refusals, and lists their tight spots, as described below. |
| `HOLD`, `HOLD stamp` | Gives the hold-to-run signal, as described below. |
| `GO cue` | Checks a cue and starts it. Several can run at once. |
| `RELEASE` | Lets go, which stops this connection's cues. So does hanging up. |
| `STOP` | Stops everyone's cues, and ends everyone's hold. |
| `HALT piece` | Stops one piece, and lets the rest of its cue go on if it can, as described below. |
| `FAULT winch`, `RESET winch` | Makes a winch fail, and clears any kind of fault. |
| `OBSTRUCT winch height`, `CLEAR winch` | Puts something unforeseen in a rope's way, and takes it out. Rising into it is a `snag` fault, and landing on it is a `slack` fault. |
| `STATUS` | Lists the running cues, each piece's height and tilt, each winch's height, load and fault, and each fixed thing's `height` and `top`. |
| `WATCH` | Asks for [events](#events), which come between replies. |

## How the stage behaves
**Heights and tilt.** A piece's height is that of its underside when it's level, and a rope's is measured in the same way. To tilt a piece, give heights for some of its ropes, as in `to=left:6,right:7`, and the others follow. `tilt=7.2,0.0` is the degrees by which it rises toward +x and +y, and `lowest` is the height of its lowest corner.

**Rows and twists.** Seen from above, ropes that are all within 5 mm of their least-squares line are a row, which can tilt its piece only along that line. A cue's heights that are all within 5 mm of their least-squares plane are accepted and evened out, and any others are a `twist`. Exactly 5 mm is within 5 mm.

**Clearance.** PIECE and FIXED may have `clear=m`, from 0 to 5. It's 0 by default, and for an idle winch. Every pair that mustn't touch must also keep the larger of their two clearances, by the shortest straight line between them. A piece's ropes have its clearance, and it needs none from the floor or its own winches. Level things side by side may be exactly their clearance apart, unless they touch. Otherwise up to 2 mm more may be refused too.

**Platforms.** Scenery may land on a fixed thing that has `platform=yes` in place of the default, `platform=no`. While a piece's lowest corner is at or above that top, the two need no clearance and have no gap to report, so the piece can rest on it exactly, as on the floor. At other times it's like any fixed thing.

**Tight spots.** GAPS has a line for each pair that comes within 1 m during a cue that names either of them:

    gap wall with=bridge distance=0.100 cue=in time=1.5

`with` is a piece or a fixed thing, and an idle winch has `winch` in its place. It measures all that the clash check covers, with ropes, waits, and everywhere that a running cue has yet to go. `distance` is the pair's least over those cues, or up to 2 mm more, and `cue` and `time` give a moment when they're that far apart. The line begins with whichever of the two comes first in that cue. Lines go by distance, least first, and then by their two names.

**Speeds.** A move speeds up for a second, cruises, and slows down for a second, with its winches in proportion. The moves in a cue that have no `time` all take the shortest time that suits every one of their winches and ropes.

**Loads.** STATUS and events give loads as if the piece were still. A cue also allows for the piece accelerating as its fastest rope does, and for turning it. A move's effort along x, in kilogram-metres, is

    weight × (x size² + z size²) ÷ 9 × change in x slope ÷ (time − 1) ÷ 9.81

and likewise along y, where a slope is the sine of a tilt. The ropes share the two efforts as they would an off-center weight on the level piece, and each share counts as positive. A rope's load in a cue is its greatest still load on the way, times (1 + acceleration ÷ 9.81), plus its share. It's slack unless its least still load, times (1 − acceleration ÷ 9.81), is above its share. That share is an estimate, and a real rope may carry far more or go slack: see [where the allowance for turning falls short](#where-the-allowance-for-turning-falls-short).

**Holding.** Every HOLD is answered with a new stamp, as in `OK 481516234 held=yes running=1`. Quote the latest stamp within half a second, and you're holding for the next half second. So send a bare `HOLD` to begin, and then `HOLD stamp` about five times a second. A signal that was delayed on the way, or sent ahead of time, doesn't count. Nor does a stamp from before a STOP, which gets `held=no` and a new stamp.

**Stopping.** A fault stops its winch's whole cue. When a cue stops at an obstacle, each of its ropes gets its `snag` or `slack` if its wait is over, its target is past its own obstacle, and it's within half a millimetre of that obstacle. A cue that has stopped, for any reason, is over. A new GO plans it again from where its pieces are.

**Halting.** HALT stops a piece at once and takes it out of its running cue, even if it's waiting or has arrived. Anyone may send it, without a hold, and words after the name are ignored. It's no fault, ends no hold, and changes nothing if the piece is in no running cue. Watchers get the piece's last `EVENT piece`, and then `EVENT halted moon cue=in`. It's now like any other still piece, and the loaded cue still names it.

The rest of the cue keeps its paths and times, under the same hold. It's done when its last remaining move ends, which is now its `time` in STATUS. But the whole cue ends at once, even for pieces that are nowhere near, with `EVENT stopped in reason=halt`, if:
- No other piece has any further to go.
- The halted piece is in the way, as when another was following it. That's judged as a `clash` or `too-close` is, over all that the cue has yet to do.

## Refusals
A refusal is `ERR`, its kind, and fields that say what it's about, as in `ERR floor piece=wall`. When CHECK or GAPS tries a cue and refuses it, the reply ends with that `cue`.

These say that a piece can't hang or move as it was asked to.

| Kind | What's wrong |
|-|-|
| `overload` | A rope would carry more than its winch's capacity, allowing for acceleration and turning. |
| `slack` | A rope would carry nothing, with the same allowances. |
| `too-fast` | The time is too short for a winch. |
| `floor` | A corner would go below the floor. |
| `grid` | A corner would go above one of the piece's winches. |
| `tilt` | The tilt would be over 30 degrees. |
| `lean` | A rope would at some point be over 5 degrees from the vertical, as when a steep piece is near the grid. |
| `twist` | The ropes' heights would bend the piece. |
| `out-of-reach` | A winch isn't above the piece. |
| `unbalanced` | The center of gravity isn't below the piece's single rope or row of ropes. |
| `clash` | A piece or one of its ropes would touch something, or come inside the pair's clearance. |
| `too-close` | Two things stay so close for so long that a clash couldn't be ruled out in time. All of a cue's close pairs count toward that. WINCH and FIXED can get it too. |

A `clash` or a `too-close` begins with a `piece`. If the other thing is a piece or a fixed thing, `with` names it. If it's an idle winch, which is one that holds nothing, `winch` names it, and ropes aren't checked against those. Only a `clash` has these further fields:
- `rope` names the winch of a rope that's in the clash, and the first piece's if both are ropes.
- `clear` gives the pair's clearance, unless that's 0.
- `time` is how far into the cue they clash, to the tenth of a second and within 2 mm. Resting on a platform is no clash.

If there are several clashes, the one that's named may not be the first. A cue has to keep clear of everywhere that a running cue has yet to go, since either may stop. For one piece to follow another, put both in one cue.

These say that the request doesn't suit the stage as it is now.

| Kind | What's wrong |
|-|-|
| `no-hold` | You sent GO, and you aren't holding. |
| `faulted` | A winch has a fault. Until it's reset, it can't move its piece, be given one or be removed. |
| `busy` | The piece is in a running cue, which `running` names. |
| `unknown` | There's no winch, piece, fixed thing or cue of that name. |
| `exists` | The name is taken. |
| `in-use` | The winch holds a piece, so it can't be given another or be removed. |
| `not-on` | A cue gives a height for a winch that its piece doesn't hang from. |
| `no-piece` | OBSTRUCT names a winch that holds nothing. |
| `full` | The stage already has 256 winches, 256 fixed things or 1,000 cues, or a CHECK or a GAPS names over 100 cues. |

These say that the server couldn't take the line. All but the first close the connection.

| Kind | What's wrong |
|-|-|
| `syntax` | The request is written wrongly, or a number is out of range. The rest of the reply explains. |
| `unknown-command` | The line doesn't begin with a command. |
| `line-too-long` | The line is over 32 KiB. |
| `server-full` | The server has no room for another connection. |

## Events
A connection that has sent WATCH gets these lines, about everyone's cues.

| Event | What happened |
|-|-|
| `EVENT started cue` | A GO started the cue. |
| `EVENT piece name height=... lowest=... tilt=... loads=...` | This is where a piece in a running cue is. It comes ten times a second, and once more when the cue ends. |
| `EVENT done cue` | The cue ran to its end. |
| `EVENT stopped cue reason=...` | The cue ended early, for one of the reasons below. |
| `EVENT halted piece cue=...` | A HALT took the piece out of its cue. |
| `EVENT fault winch kind=...` | The winch has a fault. It's `tripped` after a FAULT, and `snag` or `slack` at an obstacle. |
| `EVENT reset winch` | A RESET cleared the winch's fault. |
| `EVENT missed lines=n` | The watcher fell over 10,000 lines behind, and this stands for the oldest of them. |

| Reason | Why the cue stopped |
|-|-|
| `hold-lapsed` | Its operator's hold ran out. |
| `released` | Its operator sent RELEASE, or that connection ended. |
| `stop` | Someone sent STOP. |
| `fault` | One of its winches got a fault. |
| `halt` | One of its pieces was halted, and the rest couldn't go on or had no further to go. |

## The example desk
examples/desk.sh sends each line of its input to the server, and prints the replies and events. After a GO, it holds the button and reads no more input until the cue ends.

When something goes wrong, the desk gives up, which means that it says why and exits with a failure.
- If a STOP ends its cue, it gives up at once, and sends nothing more. A STOP that comes between its cues ends none of them, and is no reason to give up.
- If a piece is halted in its cue, it holds until that cue ends, and then gives up.
- If a fault or a lapsed hold ends its cue, or any request but CHECK or GAPS is refused, it sends no further GO from a file or a pipe. It sends other requests as usual, and gives up when it reaches a GO. At a terminal, it leaves that choice to you.

## What the physics leaves out
Pieces are rigid boxes, and loads are those of vertical, equally stretchy ropes. A cue can pass here and still fail on a real stage, because these aren't modeled:
- Swing.
- The shock of a sudden stop. Here a stop is instant, and adds no load.
- The effects of a lean within 5 degrees, on a rope's load and on where its piece hangs.
- The harder turning of a piece whose weight is at its ends. Every piece turns as a solid, even box.
- How a tilt about one axis changes the effort of turning about the other, as follows.

### Where the allowance for turning falls short
The ropes share the effort of turning as if the piece were level, and each axis is taken by itself. So a cue can pass, and still overload a rope or let one go slack, when a piece on three or more ropes changes its tilt. The shortfall is large for quick, steep tilts about both axes, even from level, and above all for a long piece whose ropes are close together across it. Such moves have needed twice the listed load and more, and no worst case is known.

    WINCH a at=-2,0,18 capacity=250 speed=1
    WINCH b at=2,0,18 capacity=250 speed=1
    WINCH c at=0,0.3,18 capacity=125 speed=1
    PIECE truss on=a,b,c size=16,0.4,0.2 weight=300 height=8
    CUE tip truss to=a:7.2,b:8.8,c:7.94

This cue takes 2 s, and passes with 108.6 kg listed for c, a 125 kg winch. By Newton's laws, on the path that's played, c carries 165.0 kg and b goes slack. The real load depends on how the piece would swivel, which the server can't know.

**A longer `time` helps.** With `time=10`, that cue lists 101.0 kg for c, which carries 99.9 kg.

Two kinds of move are safe from this, as far as tests on random pieces show:
- A move that doesn't change the piece's tilt.
- Any move of a piece on just two ropes, in a line along x or along y.

Don't count on any other. A 24 m truss on ropes 5 cm out of line falls a little short at under 5 degrees. So does the middle rope of a row of three along x, when a tall piece tips from one side to the other.

## Known limits
- A desk that has fallen about 20,000 events behind, as it can while it waits for you to type, can let its next cue's hold lapse.
- A file that begins with a byte order mark can't be played.
- A half-sent line closes its connection after a minute.
- An obstacle that's cleared, and put back where a rope landed, may count as above or below that rope.
- Ropes that are just over 5 mm from their line aren't a row, so their loads and refusals can differ sharply from a row's.

## What's proved and what's only tested
What's proved holds for every input, and `stet prove --thorough` checks it. What's tested has only been tried on examples and random cases, by `stet test --thorough --scripts`. Many of those tests compare the server with a separate model of contact, distance and loads, which is "the model" below.

A proved limit allows a billionth for rounding. The proofs don't rule out a panic, which drops the request's change and ends its connection. The claims are mostly in src/stage.stet, src/plan.stet and src/gaps.stet, and those about connections are in src/main.stet, src/state.stet and src/talk.stet.

### The rig
**Proved.** A piece is hung with the size, weight, clearance and height that were asked for. It has a rope from each winch that was named, and no other. A fixed thing stays as it was placed until it's removed, and never has a piece's name.

**Only tested.** Placing a piece's center and its center of gravity is only tested, and so are the `floor`, `grid`, `tilt` and `twist` limits. Rows and twists are tried at exactly 5 mm and beyond it, and random rigs have to get the same answer wherever they're moved.

### Loads and speeds
**Proved.** In every running cue, each rope's calculated peak load, with acceleration and turning, and its top speed are within its own winch's limits, and its calculated least load is above nothing. Where a piece is hung, and where a cue ends, every rope is taut and within its capacity.

**Only tested.** Calculating those loads and speeds is only tested, as is that a moving piece keeps to them.
- They're compared with hand calculations, the balance of forces and the model, on random pieces whose winches all differ.
- The quickest moves are tried against Newton's laws for a solid, even box. That's done on widely spread ropes, and for pieces of any shape in the two kinds of move that are [called safe](#where-the-allowance-for-turning-falls-short).
- Random sessions check speeds and loads by the model every 50 ms. Their loads count speeding up and slowing down, but not turning, or the instant stop of a cue that's cut short.

### Lean
**Proved.** Where a cue ends, no rope's calculated lean is over the limit, and every running cue has passed the search for a greater lean on the way.

**Only tested.** That calculation, its 5 degrees and that search are only tested. Leans are compared with the model all along random moves that start and end near the limit.

### Contact and clearance
**Proved.** The search for clashes leaves nothing out. These have all been found to keep their clearance, where they are and wherever a running cue could yet stop them:
- Every two pieces, with their ropes.
- Every piece and every idle winch.
- Every piece, with its ropes, and every fixed thing, except while a platform allows otherwise.

**Only tested.** The geometry that finds this is only tested: how much space a moving part needs, how far apart two such spaces are, and how low a corner gets.
- Clashes are compared with the model on random rigs, along one cue, and for two cues at every pair of stopping places, about 10 cm apart. A refusal has to be for at least a near miss.
- WINCH, PIECE and GO are tried with idle winches among the pieces, and ropes that hang close together are watched for changing sides.
- A random piece passes a fixed thing, a platform, an idle winch, or a piece that's still, in the same cue or in a running one. Any clearance that's larger than the model's least distance has to be refused, and one that's 2 mm smaller has to pass. The pair has to clash at a refusal's `time`.
- Random sessions check for contact by the model every 50 ms.

### Tight spots
**Proved.** GAPS is refused exactly when CHECK is. When it measures two parts it skips no moment, and a later cue never drops a pair or raises its distance.

**Only tested.** Choosing which pairs and ropes to measure is only tested, and so is the measuring. So it isn't proved that every close pair is listed, that a distance is within 2 mm, or that a line's `cue`, `time` and order are right. Gaps are compared with the model's least distance, as a random piece passes each kind of thing.

### Faults and obstacles
**Proved.**
- A piece with a fault on any of its winches is in no running cue, and doesn't move at all. Only a reset clears a fault.
- No rope is ever past its obstacle. A cue that would take one past stops a microsecond short, and that rope's winch gets a `snag` if the obstacle is overhead, or else a `slack`. So does that of each other rope in the cue whose wait is over, whose target is past its own obstacle, and which would have been within half a millimetre of it in that microsecond. No other fault comes by itself.
- An OBSTRUCT for an obstacle that's already there leaves it on the same side of the rope.

**Only tested.** Reporting that a slack rope carries nothing is only tested. Obstacles are put in the way of random cues, about where several ropes will be at once, and the faults and slack ropes are compared with a model of their own.

### Holding
**Proved.**
- A piece moves only while it's in a running cue, and a cue runs only while the operator who started it is holding. However late the server is, no cue's clock is taken past the moment when that hold ran out.
- A hold lasts half a second at most, and only a signal that quotes that operator's latest stamp, within half a second, renews it.
- Only GO sets a piece going, so nothing resumes by itself. STOP ends every cue, and RELEASE ends all of its operator's.
- STOP also ends every hold, and discards every stamp.

**Only tested.** That other requests don't make a hold late is only tested, on the built server with the largest stage. The hardest GOs and HALTs have to be answered within a hold, and another connection has to keep its hold all through the GAPS with the most lines. Stamps are random, but it isn't proved that one can't be guessed.

### Halting
**Proved.**
- HALT succeeds for any hung piece and no other name, and leaves that piece in no running cue, so it doesn't move until a new GO names it. It changes no hold or fault, and nothing at all if the piece was in no running cue.
- Every other cue keeps running, and whatever keeps moving has the same path, timing and operator. All that's proved above about contact and clearance holds after a HALT too.

**Only tested.** Judging whether the rest of the cue can go on, or has to end, is only tested. Halts are tried on random cues whose pieces follow one another. The rest has to move exactly as on a stage with no HALT. The cue has to end if the model sees contact ahead, and otherwise only for a near miss or when the rest has arrived.

### Cues do run
**Proved.**
- The stage starts a cue whenever its operator is holding, its pieces are idle and have no fault, and it passes the checks of its targets, moves and clashes.
- A cue starts from where its pieces are, with the waits and times that it asks for. It runs until they're at their targets, unless it meets an obstacle, one of its winches has a fault, its hold ends, there's a STOP, or one of its pieces is halted.
- A move's calculated progress never goes backward.

**Only tested.**
- That the checks pass every good cue is only tested, and so is that CHECK answers as GO would. What's proved on this page is about cues that run.
- So are storing a cue, finding it by its name, working out a target from `to=`, choosing a time for a move that has none, and turning progress into a height along the way. Random sessions check by the model that pieces arrive where they were sent.

### Connections
**Proved.**
- A request acts on the stage only after bringing it up to the time that the clock has just given.
- Each connection is a new operator, and its HOLD, GO and RELEASE act for no other. When the connection ends, that operator lets go.
- Only a HOLD signals, only a GO starts a cue, and only a STOP ends them all. Only a FAULT, RESET or CLEAR of that winch trips, resets or clears one, and only a HALT of that piece halts one.
- Once they've been read, HOLD, STOP, HALT, RELEASE and FAULT always reach the stage.

**Only tested.** That those requests are read promptly is only tested. So are reading a request, passing any other on to the stage, and wording replies and events. Examples cover those, as well as connections that act at once or stop reading, the desk, and the scene change at the top of this page.
