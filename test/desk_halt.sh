#!/usr/bin/env bash
# If a piece is halted in the desk's cue, the desk holds until that ends, and then gives up.
set -e
desk=$(dirname "$0")/../examples/desk.sh

exec 4< <(exec "$PROGRAM" --port "$PORT")
server=$!
trap 'kill $server' EXIT
read -r _ <&4

export TMOUT=20
exec 3<>"/dev/tcp/127.0.0.1/$PORT"
cat >&3 <<'END'
WATCH
WINCH l at=-4,5,18 capacity=500 speed=1
WINCH r at=4,5,18 capacity=500 speed=1
WINCH s at=0,8,18 capacity=500 speed=1
PIECE wall on=l,r size=10,0.2,5 weight=300 height=12
PIECE moon on=s size=2,0.2,2 weight=25 height=12
CUE in wall to=9 time=4; moon to=6 time=8
CUE both wall to=11; moon to=6
CUE set moon to=0
CUE SET wall to=10 time=4
END
for _ in {1..10}; do read -r _ <&3; done

# Starts a desk in the background. It takes a name for its files, and then its cues.
play() { printf 'GO %s\n' "${@:2}" | "$desk" "$PORT" >"$1.out" 2>"$1.err" & }

await() {
  line=
  until [[ $line == "$1"* ]]; do read -r line <&3; done
}

expect_to_give_up() {
  if wait "$1"; then echo "the desk didn't fail"; exit 1; fi
  diff - halted.err <<<"desk: giving up, because a piece was halted in the cue $2"
  if grep 'EVENT started both' halted.out; then exit 1; fi
}

# The rest of the cue goes on.
play halted in both
await "EVENT piece moon height=10."
echo "HALT moon" >&3
expect_to_give_up $! in
tail -n 2 halted.out | cut -d ' ' -f 1-4 >ending
diff - ending <<'END'
EVENT piece wall height=9.000
EVENT done in
END

# The halt ends the cue, and a second desk takes no notice.
play halted set both
first=$!
await "EVENT started set"
play other SET
second=$!
await "EVENT started SET"
echo "HALT moon" >&3
expect_to_give_up $first set
wait $second
grep -q '^EVENT done SET$' other.out
