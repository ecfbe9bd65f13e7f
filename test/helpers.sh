# Each shell script here begins by sourcing this, which starts a server for it. With no #! line, it
# isn't run as a test itself.
set -e
project=$(dirname "${BASH_SOURCE[0]}")/..
desk=$project/examples/desk.sh

# A script or a desk that waits for a line that will never come gives up.
export TMOUT=20

exec 4< <(exec "$PROGRAM" --port "$PORT")
server=$!
trap 'kill $server' EXIT
read -r _ <&4

# The script's own connection, which watches the stage.
exec 3<>"/dev/tcp/127.0.0.1/$PORT"

# Sends requests on that connection, and doesn't wait for their replies.
send() { printf '%s\n' "$@" >&3; }

# Sends requests, and expects each to be answered OK. It skips any events on the way.
set_up() {
  for request in "$@"; do
    send "$request"
    line=EVENT
    while [[ $line == EVENT* ]]; do read -r line <&3; done
    [[ $line == OK ]] || { echo "$request: $line"; exit 1; }
  done
}

set_up WATCH

set_up_wall_and_moon() {
  set_up "WINCH l at=-4,5,18 capacity=500 speed=1" \
    "WINCH r at=4,5,18 capacity=500 speed=1" \
    "WINCH s at=0,8,18 capacity=500 speed=1" \
    "PIECE wall on=l,r size=10,0.2,5 weight=300 height=12" \
    "PIECE moon on=s size=2,0.2,2 weight=25 height=12" \
    "CUE in wall to=9 time=4; moon to=6 time=8" \
    "CUE both wall to=11; moon to=6"
}

# Reads events up to one that begins like this, and adds the cues that start to $started.
await() {
  line=
  until [[ $line == "$1"* ]]; do
    read -r line <&3
    if [[ $line == "EVENT started "* ]]; then started+=" ${line##* }"; fi
  done
}

# Starts a desk in the background, on this function's input. Given the name x, it writes x.out and
# x.err. Its process is $player.
start_desk() {
  "$desk" "$PORT" <&0 >"$1.out" 2>"$1.err" &
  player=$!
}

# Starts a desk named desk on a file of these lines, and begins $started afresh.
play() {
  printf '%s\n' "$@" >desk.in
  start_desk desk <desk.in
  started=
}
