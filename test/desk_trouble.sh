#!/usr/bin/env bash
# Once its file has gone wrong, the desk starts no further cue.
set -e
desk=$(dirname "$0")/../examples/desk.sh

exec 4< <(exec "$PROGRAM" --port "$PORT")
server=$!
trap 'kill $server' EXIT
read -r _ <&4

export TMOUT=20
exec 3<>"/dev/tcp/127.0.0.1/$PORT"
cat >&3 <<'END'
WATCH
WINCH l at=-4,5,18 capacity=500 speed=1
WINCH r at=4,5,18 capacity=500 speed=1
WINCH s at=0,8,18 capacity=500 speed=1
WINCH marker at=9,9,18 capacity=500 speed=1
PIECE wall on=l,r size=10,0.2,5 weight=300 height=12
PIECE moon on=s size=2,0.2,2 weight=25 height=12
CUE in wall to=9 time=4; moon to=6 time=8
CUE both wall to=11; moon to=6
END
for _ in {1..9}; do read -r _ <&3; done

# Starts a desk in the background, on a file of these lines.
play() {
  printf '%s\n' "$@" >file
  "$desk" "$PORT" <file >output 2>errors &
  player=$!
  started=
}

# Reads events up to this one, and notes which cues start.
await() {
  line=
  until [[ $line == "$1"* ]]; do
    read -r line <&3
    if [[ $line == "EVENT started "* ]]; then started+=" ${line##* }"; fi
  done
}

# Takes the desk's exit code, the cues that it should have started, and what it should have said.
expect() {
  code=0
  wait $player || code=$?

  # These events come after any that the desk caused.
  printf 'FAULT marker\nRESET marker\n' >&3
  await "EVENT reset marker"
  diff <(echo "$1: $2") <(echo "$code: ${started# }") || { cat file errors; exit 1; }
  [[ $(<errors) == ${3:+desk: giving up, because }$3 ]] || { cat file errors; exit 1; }
}

play "CUE x moon to=6" "CUE x moon to=13;" "GO x"
expect 1 "" "a request was refused: CUE x moon to=13;"
grep -q '^ERR syntax' output

play "GO nope" "GO in"
expect 1 "" "a request was refused: GO nope"

play "CUE m moon to=3" "GO in" STATUS "GO m"
await "EVENT piece wall height=11."
echo "FAULT l" >&3
expect 1 in "a fault ended the cue in"
grep -q '^winch l .* fault=tripped$' output
echo "RESET l" >&3

play "GO in" "GO both"
await "EVENT piece wall"
kill -STOP $player
await "EVENT stopped in reason=hold-lapsed"
printf 'HALT moon\nSTOP\n' >&3
kill -CONT $player
expect 1 in "its hold lapsed in the cue in"

play "CHECK nope" "GO in"
expect 0 in
grep -q '^EVENT done in$' output

# A page break is no trouble, with or without a comment after it.
for page_break in $'\f# Act 2' $'\f'; do
  play "CLEAR s" "$page_break" "GO in"
  expect 0 in
  grep -q '^EVENT done in$' output
done

# Any other refusal does it too, however the GO is written. The desk is holding after `GO nope`, so
# a GO that it didn't recognize would start.
for verb in WINCH PIECE FIXED CUE REMOVE HOLD GO HALT FAULT RESET OBSTRUCT CLEAR STATUS WATCH; do
  play "$verb ?" "CHECK both" "GO both"
  expect 1 "" "a request was refused: $verb ?"
done

for blank in " " $'\t' $'\r' $'\f'; do
  for go in "${blank}GO both" "go${blank}both" "Go both$blank#note"; do
    play "GO nope" "$go"
    expect 1 "" "a request was refused: GO nope"
  done
done

# So does any kind of fault, even once it's reset. With no later GO, the file plays to its end.
for way in "9.01 10" "8.99 8"; do
  read -r obstacle target <<<"$way"
  lines=("OBSTRUCT l $obstacle" "CUE c wall to=$target" "GO c" "RESET l" "CLEAR l")
  play "${lines[@]}" "GO both"
  expect 1 c "a fault ended the cue c"
done

play "OBSTRUCT l 9" "CUE c wall to=10" "GO c" "RESET nope" "RESET l" "CLEAR l" "CHECK both"
expect 0 c
grep -q '^cue both ' output

# Someone else finishes a cue of the same name while the desk is suspended.
play "CUE c wall to=10" "GO c" "GO both"
await "EVENT piece wall"
kill -STOP $player
await "EVENT stopped c reason=hold-lapsed"
"$desk" "$PORT" <<<"GO c" >other
kill -CONT $player
expect 1 "c c" "its hold lapsed in the cue c"

# A fault in someone else's cue is no trouble, even if it has the same name.
play "GAPS nope" "CUE c wall to=11 time=5" "GO c" "CUE d wall to=10" "GO d"
await "EVENT started c"
printf '%s\n' "OBSTRUCT s 5.99" "CUE c moon to=5" "GO c" "RESET s" "CLEAR s" | "$desk" "$PORT" >other
grep -q '^EVENT stopped c reason=fault$' other
expect 0 "c c d"

# Someone at a terminal can see what went wrong, and decide for themselves.
printf '%s\n' "GO nope" "OBSTRUCT l 9.99" "GO in" "RESET l" "GO d" >file
export desk
script -qec '"$desk" "$PORT" 2>errors' /dev/null <file >output &
player=$! started=
expect 0 "in d"
