#!/usr/bin/env bash
# desk.sh PORT
#
# A small operator's desk. It sends each line of its input to the server, and prints the reply.
# After a GO it holds the button until the cue ends, so press Ctrl-C to let go. If a STOP ends the
# cue, it gives up. If one of the cue's pieces is halted, it gives up once the cue has ended.
#
# After a fault or a lapsed hold has ended its cue, or any request but CHECK or GAPS has been
# refused, it gives up at its next GO, unless someone is typing at a terminal.
set -e
exec 3<>"/dev/tcp/127.0.0.1/$1"

stamp=      # From the reply to the latest HOLD.
cue=        # The cue that this desk is holding the button for. Events give only its name.
has_ended=  # Set once a cue of that name has ended, until another starts.
failure=    # Why it may not have finished, as one of the words in act_on_failure.
trouble=    # The first thing to have gone wrong, for which the desk gives up at its next GO.

## Giving up

give_up() {
  echo "desk: giving up, because $1" >&2
  exit 1
}

note_trouble() { trouble=${trouble:-$1}; }

# What the desk does about each way in which its cue can fail.
act_on_failure() {
  case $failure in
    stop) give_up "a STOP ended the cue $cue" ;;
    halted) give_up "a piece was halted in the cue $cue" ;;
    fault) note_trouble "a fault ended the cue $cue" ;;
    hold-lapsed) note_trouble "its hold lapsed in the cue $cue" ;;
    missed) note_trouble "it may have missed the end of the cue $cue" ;;
  esac
}

## Following a cue

# A cue can go on after a halt, so nothing that comes later replaces that, except a STOP.
set_failure() {
  if [[ $failure != halted || $1 == stop ]]; then failure=$1; fi
}

# Records what an event says about the cue.
note_event() {
  case $1 in
    "EVENT started $cue") has_ended= ;;
    "EVENT halted "*" cue=$cue") set_failure halted ;;
    "EVENT missed "*) set_failure missed ;;
    "EVENT done $cue") has_ended=yes ;;
    "EVENT stopped $cue reason="*)
      has_ended=yes
      case ${1#*=} in stop | fault | hold-lapsed) set_failure "${1#*=}" ;; esac ;;
  esac
}

# A STOP is acted on at once, so that not even a hold follows it. The rest wait for the cue's end.
handle_event() {
  echo "$1"
  note_event "$1"
  if [[ $failure == stop ]]; then act_on_failure; fi
}

read_event() {
  read -r -t 10 event <&3 || give_up "the server didn't say how the cue $cue ended"
  handle_event "$event"
}

# Sends a request, and leaves the first line of the answer in $reply.
ask() {
  echo "$1" >&3
  while read -r reply <&3; do
    [[ $reply == EVENT* ]] || return 0
    handle_event "$reply"
  done
  exit 1
}

hold() {
  ask "HOLD $stamp"
  read -r _ stamp _ <<<"$reply"
}

# Only a stamp from the last half second counts, so it takes one HOLD to get a fresh one, and
# another to quote it.
start_holding() {
  hold
  hold
}

hold_to_the_end() {
  cue=$1 failure=
  until [[ $reply == *" running=0" ]]; do
    # Its own cue is still running, so any ending so far was that of another with its name.
    has_ended=
    set_failure ""

    sleep 0.2
    while read -r -t 0 <&3; do read_event; done
    hold
  done

  # That reply can come ahead of the events that say why the cue ended.
  until [[ $has_ended ]]; do read_event; done
  hold  # That may have been another cue's end too, so this reads any events that are left.
  act_on_failure
  cue=
}

## Playing requests

# The server splits words at these. If the desk didn't, it would take a page break for a request
# and wait for its reply, or send a GO without knowing that it was one.
blanks=$' \t\r\f'

ask WATCH
while read -r request || [[ $request ]]; do  # A file's last line may have no newline.
  IFS=$blanks read -r first_word rest <<<"${request%%#*}"
  [[ $first_word ]] || continue
  verb=${first_word^^}
  if [[ $verb == GO ]]; then
    if [[ $trouble && ! -t 0 ]]; then give_up "$trouble"; fi
    start_holding
  fi

  ask "$first_word $rest"
  echo "$reply"
  case "$verb $reply" in
    "CHECK OK "* | "GAPS OK "* | "STATUS OK "*)
      for ((left = ${reply#OK }; left > 0; left--)); do read -r line <&3; echo "$line"; done ;;
    "GO OK") hold_to_the_end "${rest//[[:space:]]/}" ;;
    "CHECK ERR "* | "GAPS ERR "*) ;;
    "$verb ERR "*) note_trouble "a request was refused: $first_word $rest" ;;
  esac
done
