#!/usr/bin/env bash
# Once its file has gone wrong, the desk starts no further cue.
source "$(dirname "$0")/helpers.sh"

set_up_wall_and_moon
set_up "WINCH marker at=9,9,18 capacity=500 speed=1"

# Takes the desk's exit code, the cues that it should have started, and what it should have said.
expect() {
  code=0
  wait $player || code=$?

  # These events come after any that the desk caused.
  send "FAULT marker" "RESET marker"
  await "EVENT reset marker"
  diff <(echo "$1: $2") <(echo "$code: ${started# }") || { cat desk.in desk.err; exit 1; }
  [[ $(<desk.err) == ${3:+desk: giving up, because }$3 ]] || { cat desk.in desk.err; exit 1; }
}

play "CUE x moon to=6" "CUE x moon to=13;" "GO x"
expect 1 "" "a request was refused: CUE x moon to=13;"
grep -q '^ERR syntax' desk.out

play "GO nope" "GO in"
expect 1 "" "a request was refused: GO nope"

play "CUE m moon to=3" "GO in" STATUS "GO m"
await "EVENT piece wall height=11."
send "FAULT l"
expect 1 in "a fault ended the cue in"
grep -q '^winch l .* fault=tripped$' desk.out
send "RESET l"

play "GO in" "GO both"
await "EVENT piece wall"
kill -STOP $player
await "EVENT stopped in reason=hold-lapsed"
send "HALT moon" STOP
kill -CONT $player
expect 1 in "its hold lapsed in the cue in"

play "CHECK nope" "GO in"
expect 0 in
grep -q '^EVENT done in$' desk.out

# Any other refusal does it too, however the GO is written. The desk is holding after `GO nope`, so
# a GO that it didn't recognize would start.
for verb in WINCH PIECE FIXED CUE REMOVE HOLD GO HALT FAULT RESET OBSTRUCT CLEAR STATUS WATCH; do
  play "$verb ?" "CHECK both" "GO both"
  expect 1 "" "a request was refused: $verb ?"
done

for blank in " " $'\t' $'\r' $'\f'; do
  for go in "${blank}GO both" "go${blank}both" "Go both$blank#note"; do
    play "GO nope" "$go"
    expect 1 "" "a request was refused: GO nope"
  done
done

# So does any kind of fault, even once it's reset. With no later GO, the file plays to its end.
for way in "9.01 10" "8.99 8"; do
  read -r obstacle target <<<"$way"
  lines=("OBSTRUCT l $obstacle" "CUE c wall to=$target" "GO c" "RESET l" "CLEAR l")
  play "${lines[@]}" "GO both"
  expect 1 c "a fault ended the cue c"
done

play "OBSTRUCT l 9" "CUE c wall to=10" "GO c" "RESET nope" "RESET l" "CLEAR l" "CHECK both"
expect 0 c
grep -q '^cue both ' desk.out

# Someone else finishes a cue of the same name while the desk is suspended.
play "CUE c wall to=10" "GO c" "GO both"
await "EVENT piece wall"
kill -STOP $player
await "EVENT stopped c reason=hold-lapsed"
"$desk" "$PORT" <<<"GO c" >other
kill -CONT $player
expect 1 "c c" "its hold lapsed in the cue c"

# A fault in someone else's cue is no trouble, even if it has the same name.
play "GAPS nope" "CUE c wall to=11 time=5" "GO c" "CUE d wall to=10" "GO d"
await "EVENT started c"
printf '%s\n' "OBSTRUCT s 5.99" "CUE c moon to=5" "GO c" "RESET s" "CLEAR s" | "$desk" "$PORT" >other
grep -q '^EVENT stopped c reason=fault$' other
expect 0 "c c d"

# Someone at a terminal can see what went wrong, and decide for themselves.
printf '%s\n' "GO nope" "OBSTRUCT l 9.99" "GO in" "RESET l" "GO d" >desk.in
export desk
script -qec '"$desk" "$PORT" 2>desk.err' /dev/null <desk.in >desk.out &
player=$! started=
expect 0 "in d"
