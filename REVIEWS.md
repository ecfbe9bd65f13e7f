# Reviews

## 2027-01-08, at 1492511
There are three small bugs. None lets a piece touch anything, or move without a hold.

### What was tried
All of it was on the built server.
- HALT as in the ticket, and twice, on a leader and a follower, with faults and obstacles, with the piece then removed and hung again, and with two running cues of one name.
- About 83,000 random cues, in series of up to six, against a separate model of distance. They had tilts, waits, clearances, platforms and idle winches. No clash was missed or false, and no gap was wrong. Only bug 2 came of it.
- 256 cues at once, bursts of 256 GOs or HALTs, 100 watchers that don't read, and eight long GAPS at once. The slowest GAPS alone took 11 s, for 128 tilting trusses in two cues.
- Odd numbers and names, a line that's too long, and a HALT after two minutes of silence.
- The desk with a HALT, a STOP, a fault, a lapsed hold, 256 pieces, and a long wait at its prompt.

The calculation of loads was only read.

### Bugs
Each begins with this stage.

    WINCH l at=-4,5,18 capacity=500 speed=1
    WINCH r at=4,5,18 capacity=500 speed=1
    WINCH s at=0,8,18 capacity=500 speed=1
    PIECE wall on=l,r size=10,0.2,5 weight=300 height=12
    PIECE moon on=s size=2,0.2,2 weight=25 height=12
    CUE in wall to=9 time=4; moon to=6 time=8
    CUE both wall to=11; moon to=6

**1. A desk that has waited at its prompt while others ran cues lets go of its next cue.**
- Input: start examples/desk.sh, and type nothing. From another connection, hang 20 more pieces, and run a cue that moves them all for 110 s. When it's done, give the desk `GO in` and `GO both`.
- Right: README.md says that after a GO the desk holds the button until the cue ends. So `in` should be done after 8 s, with the wall at 9.000.
- Seen: `GO in` answers `OK`, and then comes `EVENT stopped in reason=hold-lapsed`, with the wall at 11.968. The desk goes on to play `both`, and exits with 0. It happened in all five runs in which the desk was about 22,000 events behind or more, and in none of three with about 12,000 or fewer.

**2. A clash with the platform that a piece rests on is given a time long before the piece moves.**
- Input: `FIXED deck at=0,8 size=4,4,1 height=11 platform=yes`, `CUE d moon to=11.8 wait=30 time=31` and `CHECK d`.
- Right: `ERR clash piece=moon with=deck time=30.0 cue=d`. The `time` is how far into the cue the clash is, and for the first 30 s the moon only rests on the deck, as it may. With `time=30` in the cue, that is the answer.
- Seen: `ERR clash piece=moon with=deck time=0.0 cue=d`, and GO gives that time too. Of 10,620 such cues, with whole waits and times up to 60 s, 2,088 were a second or more early.

**3. Hard GOs from several connections at once stop another operator's cue.**
- Input: add the lines below. One operator sends `GO slow`, and holds five times a second. Then 16 other connections each take a hold, and send one `GO up` at the same moment.

      CUE slow moon to=1 time=600
      WINCH a at=0,0,200 capacity=500 speed=5
      WINCH b at=1,0,200 capacity=500 speed=5
      WINCH c at=2,0,200 capacity=500 speed=5
      PIECE low on=a,c size=2,1,1 weight=9 clear=0.1 height=0
      PIECE high on=b size=1,1,1 weight=9 clear=0.1 height=1.101
      CUE up low to=190; high to=191.101

- Right: `slow` keeps running, since rule 10 in NOTES.md says that no GO makes a hold late.
- Seen: its hold lapses and it stops, in 10 tries of 10. With 8 connections it was 1 of 10, and with 4 never. A line under "Other rules" in NOTES.md allows for a late hold, so the owner may prefer to reword rule 10.

### For the owner to decide
- **The desk plays on after a fault or a lapsed hold.** With `FAULT l` and then `STOP` during `GO in`, it started its next cue, which lowered the moon, and exited with 0. Suspended for 3 s, while `HALT moon` and `STOP` were sent, it woke and lowered the moon with its next GO. Its cue had already ended, so those count as coming between cues. Should it give up after any cue that doesn't finish?
- **A HALT can freeze pieces that are nowhere near.** This is the open question in NOTES.md. Halting a piece that the moon was following also stopped the wall, 3 m downstage.
- **A hasty HALT can miss.** `HALT moon, now` is an `ERR syntax`, and `HALT moon wall` answers `OK` while the wall keeps moving.
- **A STOP waits behind its own connection's unread replies.** Sent after 300 long CHECKs whose replies weren't read, it hadn't acted 5 s later. NOTES.md allows that. It also closes a connection that's kept just for STOP after an hour of silence, which wasn't tried.
- **An obstacle that's put back may be on either side of its rope.** Land the moon on `OBSTRUCT s 11` with `GO both`, and send `RESET s`, `CLEAR s`, the same OBSTRUCT and `GO both`. The moon goes on down to 6. With 11.9 in place of 11, it gets a `slack` fault again.
