#!/usr/bin/env bash
# The desk gives up when a STOP ends its cue.
set -e
desk=$(dirname "$0")/../examples/desk.sh

exec 4< <(exec "$PROGRAM" --port "$PORT")
server=$!
trap 'kill $server' EXIT
read -r _ <&4

export TMOUT=20
exec 3<>"/dev/tcp/127.0.0.1/$PORT"
echo WATCH >&3
read -r _ <&3

"$desk" "$PORT" >output 2>errors <<'END' &
WINCH l at=-4,5,18 capacity=500 speed=1
WINCH r at=4,5,18 capacity=500 speed=1
PIECE wall on=l,r size=10,0.2,5 weight=300 height=12
CUE in wall to=0
CUE up wall to=13
go in  # Someone stops this.
GO up
END
player=$!

until [[ $line == "EVENT piece wall "* ]]; do read -r line <&3; done
echo STOP >&3
if wait $player; then echo "the desk didn't fail"; exit 1; fi
diff - errors <<<"desk: giving up, because a STOP ended the cue in"

# This fault's event comes after any that the desk caused.
echo "FAULT l" >&3
until [[ $line == "EVENT fault l "* ]]; do
  read -r line <&3
  if [[ $line == "EVENT started "* ]]; then echo "after the STOP: $line"; exit 1; fi
done
