#!/usr/bin/env bash
# The desk gives up when a STOP ends its cue.
source "$(dirname "$0")/helpers.sh"

start_desk desk <<'END'
WINCH l at=-4,5,18 capacity=500 speed=1
WINCH r at=4,5,18 capacity=500 speed=1
PIECE wall on=l,r size=10,0.2,5 weight=300 height=12
CUE in wall to=0
CUE up wall to=13
go in  # Someone stops this.
GO up
END

await "EVENT piece wall "
send STOP
if wait $player; then echo "the desk didn't fail"; exit 1; fi
diff - desk.err <<<"desk: giving up, because a STOP ended the cue in"

# This fault's event comes after any that the desk caused.
send "FAULT l"
await "EVENT fault l "
[[ $started == " in" ]] || { echo "these cues started:$started"; exit 1; }
