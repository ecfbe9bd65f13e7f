# Reviews

## 2027-01-08, at 1492511
There are three small bugs. None lets a piece touch anything, or move without a hold.

### What was tried
All of it was on the built server.
- HALT as in the ticket, and twice, on a leader and a follower, with faults and obstacles, with the piece then removed and hung again, and with two running cues of one name.
- About 83,000 random cues, in series of up to six, against a separate model of distance. They had tilts, waits, clearances, platforms and idle winches. No clash was missed or false, and no gap was wrong. Only bug 2 came of it.
- 256 cues at once, bursts of 256 GOs or HALTs, 100 watchers that don't read, and eight long GAPS at once. The slowest GAPS alone took 11 s, for 128 tilting trusses in two cues.
- Odd numbers and names, a line that's too long, and a HALT after two minutes of silence.
- The desk with a HALT, a STOP, a fault, a lapsed hold, 256 pieces, and a long wait at its prompt.

The calculation of loads was only read.

### Bugs
Each begins with this stage.

    WINCH l at=-4,5,18 capacity=500 speed=1
    WINCH r at=4,5,18 capacity=500 speed=1
    WINCH s at=0,8,18 capacity=500 speed=1
    PIECE wall on=l,r size=10,0.2,5 weight=300 height=12
    PIECE moon on=s size=2,0.2,2 weight=25 height=12
    CUE in wall to=9 time=4; moon to=6 time=8
    CUE both wall to=11; moon to=6

**1. A desk that has waited at its prompt while others ran cues lets go of its next cue.**
- Input: start examples/desk.sh, and type nothing. From another connection, hang 20 more pieces, and run a cue that moves them all for 110 s. When it's done, give the desk `GO in` and `GO both`.
- Right: README.md says that after a GO the desk holds the button until the cue ends. So `in` should be done after 8 s, with the wall at 9.000.
- Seen: `GO in` answers `OK`, and then comes `EVENT stopped in reason=hold-lapsed`, with the wall at 11.968. The desk goes on to play `both`, and exits with 0. It happened in all five runs in which the desk was about 22,000 events behind or more, and in none of three with about 12,000 or fewer.

**2. A clash with the platform that a piece rests on is given a time long before the piece moves.**
- Input: `FIXED deck at=0,8 size=4,4,1 height=11 platform=yes`, `CUE d moon to=11.8 wait=30 time=31` and `CHECK d`.
- Right: `ERR clash piece=moon with=deck time=30.0 cue=d`. The `time` is how far into the cue the clash is, and for the first 30 s the moon only rests on the deck, as it may. With `time=30` in the cue, that is the answer.
- Seen: `ERR clash piece=moon with=deck time=0.0 cue=d`, and GO gives that time too. Of 10,620 such cues, with whole waits and times up to 60 s, 2,088 were a second or more early.

**3. Hard GOs from several connections at once stop another operator's cue.**
- Input: add the lines below. One operator sends `GO slow`, and holds five times a second. Then 16 other connections each take a hold, and send one `GO up` at the same moment.

      CUE slow moon to=1 time=600
      WINCH a at=0,0,200 capacity=500 speed=5
      WINCH b at=1,0,200 capacity=500 speed=5
      WINCH c at=2,0,200 capacity=500 speed=5
      PIECE low on=a,c size=2,1,1 weight=9 clear=0.1 height=0
      PIECE high on=b size=1,1,1 weight=9 clear=0.1 height=1.101
      CUE up low to=190; high to=191.101

- Right: `slow` keeps running, since rule 10 in NOTES.md says that no GO makes a hold late.
- Seen: its hold lapses and it stops, in 10 tries of 10. With 8 connections it was 1 of 10, and with 4 never. A line under "Other rules" in NOTES.md allows for a late hold, so the owner may prefer to reword rule 10.

### For the owner to decide
- **The desk plays on after a fault or a lapsed hold.** With `FAULT l` and then `STOP` during `GO in`, it started its next cue, which lowered the moon, and exited with 0. Suspended for 3 s, while `HALT moon` and `STOP` were sent, it woke and lowered the moon with its next GO. Its cue had already ended, so those count as coming between cues. Should it give up after any cue that doesn't finish?
- **A HALT can freeze pieces that are nowhere near.** This is the open question in NOTES.md. Halting a piece that the moon was following also stopped the wall, 3 m downstage.
- **A hasty HALT can miss.** `HALT moon, now` is an `ERR syntax`, and `HALT moon wall` answers `OK` while the wall keeps moving.
- **A STOP waits behind its own connection's unread replies.** Sent after 300 long CHECKs whose replies weren't read, it hadn't acted 5 s later. NOTES.md allows that. It also closes a connection that's kept just for STOP after an hour of silence, which wasn't tried.
- **An obstacle that's put back may be on either side of its rope.** Land the moon on `OBSTRUCT s 11` with `GO both`, and send `RESET s`, `CLEAR s`, the same OBSTRUCT and `GO both`. The moon goes on down to 6. With 11.9 in place of 11, it gets a `slack` fault again.

## 2027-01-08, at f975e09
This one looked where the first didn't. There are four bugs. The first is a wrong assurance about loads, and the others are small. The code hasn't changed, so the three above are still there.

### What was tried
All of it was on the built server.
- About 170,000 random cues, on 22,000 pieces with one to eight ropes, against a separate model of README.md's rules. They had diagonal rows, uneven winches, `at` and `balance`. No load, speed, shortest time or tilt was wrong. Nor was any `overload`, `slack`, `too-fast`, `floor`, `grid`, `tilt` or `lean` missed or false.
- A search for moves that those rules pass and Newton's laws don't, which gave bug 1.
- 2,560 tilting cues run among random obstacles, 64 at once. Each stopped at the right height, with the right event. Only bug 2 came of it.
- The edges of capacity, the grid, twist and rows of ropes.
- 1,000 cues of 255 pieces, a CHECK and a GAPS of 100 of them, and pieces with up to 127 ropes. The slowest answer took 1.1 s. Floods of up to 100,000 requests from one connection made nobody else's hold late, nor did 900 watchers.
- A STOP from a client that hangs up at once, resets, or sends a byte at a time. Also half-closed connections with 9,000 replies unread, and a restart during a cue.
- The desk with refused requests, and with odd characters in its file.
- An hour-long cue for a piece on 250 ropes. It arrived, no hold waited over 9 ms, and memory leveled off at about 110 MB. Silent connections were closed after an hour, and watchers weren't, as NOTES.md says.

### Bugs
Bugs 1 and 3 begin with an empty stage, and the others with the first review's.

**1. The allowance for turning can fall far shorter than README.md says, even for a truss that starts level.**
- Input:

      WINCH a at=-2,0,18 capacity=250 speed=1
      WINCH b at=2,0,18 capacity=250 speed=1
      WINCH c at=0,0.3,18 capacity=125 speed=1
      PIECE truss on=a,b,c size=16,0.4,0.2 weight=300 height=8
      CUE tip truss to=a:7.2,b:8.8,c:7.94
      CHECK tip

- Right: a slower move, or a true warning. README.md says that the allowance can fall "a little short when a huge piece that's already steep turns about another axis", by 1.3% in the worst case found. But by Newton's laws, at 1.99 s this move needs 165.0 kg from c, which is 32% over its capacity, and −7.5 kg from b, which is slack. `Solid.loads_in_motion` in src/model.tests and a separate calculation both give those numbers.
- Seen: `OK`, with `time=2.000` and `rope c speed=0.060 load=108.6 capacity=125.0`, and GO runs it.
- The server follows the owner's formula exactly, so the owner may prefer to correct README.md alone. The formula was kept with that 1.3% as its known limit.
- Those loads are for the path that the server plays. A real truss could swivel about the vertical instead, and a rough allowance for that puts this one within its limits. That doesn't cover every case. Hang a piece with `size=12,8,0.2` in its place, and check `to=a:8.4,b:7.6,c:7.88` and then `to=a:7.6,b:8.4,c:7.88`. The second cue lists 61.0 kg for c, which needs 81.2 kg, or 71.6 kg with the swivel.

**2. When two ropes meet their obstacles together at different speeds, the slower one may get no fault.**
- Input: `OBSTRUCT l 11`, `OBSTRUCT r 11`, `CUE in wall to=9` and `GO in`. The wall lands, and both winches have `fault=slack`. Then `RESET l`, `RESET r`, `CUE rake wall to=l:9,r:10` and `GO rake`.
- Right: both have `load=0.0 fault=slack` again. Both ends rest on their obstacles and start down at the same moment, and NOTES.md says that ropes that meet theirs in the same microsecond each have a fault. With `GO in` in place of `GO rake`, they do.
- Seen: only l has a fault, and STATUS gives r `height=11.000 load=150.0`, in three tries of three. The wall does stop. An exact tie partway through a move also lost a fault, in 1 of 128 cues.

**3. The same rig or twist is accepted in one place and refused in another, if it's exactly 5 mm out.**
- Input: rig a, b, c and d at -3,8,18 and -1,8.01,18 and 1,8.01,18 and 3,8,18, each with `capacity=500 speed=1`. Then `PIECE wall on=a,b,c,d size=8,0.2,5 weight=300 height=8 at=0,8`.
- Right: `OK`. NOTES.md says that ropes within 5 mm of their least-squares line are a row, and each of these is 5 mm from it.
- Seen: `ERR slack piece=wall winch=b`. Moved to a y of 2, 3, 4, 5, 6 or 7, it's `OK`, and at 1 or 9 it's refused again.
- Heights do the same. Rig those four at -2,-1,18 and 2,-1,18 and -2,1,18 and 2,1,18, and hang `PIECE lid on=a,b,c,d size=6,4,0.2 weight=400 height=8`. `CUE t lid to=a:7,b:7,c:7,d:7.02` is `OK`, but `CUE t lid to=a:8,b:8,c:8,d:8.02` is `ERR twist piece=lid`.

**4. The desk hangs at a page break in its file.**
- Input: `printf 'CLEAR s\n\f# Act 2\nGO in\n' | examples/desk.sh 7400`. A form feed alone on its line does it too.
- Right: the desk skips that line, which the server takes as blank, and plays `in`.
- Seen: it prints the first `OK` and nothing more, and was still waiting after 75 s.

### For the owner to decide
- **The desk plays the old cue when its replacement is refused.** Given `CUE x moon to=6`, `CUE x moon to=13;` and `GO x`, it printed the `ERR syntax`, lowered the moon to 6 and exited with 0. It also exits with 0 after a refused GO. Should a refusal, other than that of a CHECK or a GAPS, end a file?
- **A row that's 8 mm out of line gets surprising answers.** Hang the wall from l, r and a third winch at 1,5.007,18, and `to=m:6,r:7` lists 147.2 kg for r. With that winch, m, at 1,5.008,18, it lists 213.8 kg, and `to=l:6,m:6.63,r:7`, a rake of 7 degrees, is an `ERR tilt`. That follows from the 5 mm in NOTES.md, which README.md doesn't mention.
- **A file that begins with a byte order mark can't be played.** Some editors add one. Even before a comment, it gets `ERR unknown-command`, and the desk exits with a failure.
- **A half-sent line closes its connection after a minute.** A client that sent `STO` and paused was cut off at 60 s with no message, even as a watcher. Neither README.md nor NOTES.md gives that limit.
