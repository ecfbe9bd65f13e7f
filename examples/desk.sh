#!/usr/bin/env bash
# desk.sh PORT
#
# A small operator's desk. It sends each line of its input to the server, and prints the reply.
# After a GO it holds the button until the cue ends, so press Ctrl-C to let go. If a STOP ends the
# cue, it gives up. If one of the cue's pieces is halted, it gives up once the cue has ended.
#
# After a fault or a lapsed hold has ended its cue, or any request but CHECK or GAPS has been
# refused, it gives up at its next GO, unless someone is typing at a terminal.
set -e
shopt -s nocasematch
exec 3<>"/dev/tcp/127.0.0.1/$1"

cue=      # The cue that this desk is holding the button for.
trouble=  # The first thing to have gone wrong.

give_up() {
  echo "desk: giving up, because $1" >&2
  exit 1
}

# A cue's name is compared with [ ], since its case matters.
show_event() {
  echo "$1"
  if [ "$1" = "EVENT stopped $cue reason=stop" ]; then give_up "a STOP ended the cue $cue"; fi
  if [ "$1" = "EVENT started $cue" ]; then has_ended=; fi
  if [ "$1" = "EVENT done $cue" ] || [ "${1% *}" = "EVENT stopped $cue" ]; then has_ended=yes; fi
  if [[ $1 == "EVENT halted "* ]] && [ "${1##* }" = "cue=$cue" ]; then was_halted=yes; fi
  if [ "$1" = "EVENT stopped $cue reason=fault" ]; then mishap="a fault ended"; fi
  if [ "$1" = "EVENT stopped $cue reason=hold-lapsed" ]; then mishap="its hold lapsed in"; fi
  if [[ $1 == "EVENT missed "* ]]; then mishap="it may have missed the end of"; fi
}

read_event() {
  read -r -t 10 event <&3 || give_up "the server didn't say how the cue $cue ended"
  show_event "$event"
}

# Sends a request, and leaves the first line of the answer in $reply.
ask() {
  echo "$1" >&3
  while read -r reply <&3; do
    [[ $reply == EVENT* ]] || return 0
    show_event "$reply"
  done
  exit 1
}

hold() {
  ask "HOLD $stamp"
  read -r _ stamp _ <<<"$reply"
}

hold_to_the_end() {
  cue=$1 was_halted=
  until [[ $reply == *" running=0" ]]; do
    has_ended= mishap=  # Its own cue is still running, so those were about another of that name.
    sleep 0.2
    while read -r -t 0 <&3; do read_event; done
    hold
  done

  # That reply can come ahead of the events that say why the cue ended.
  until [[ $has_ended ]]; do read_event; done
  hold  # That may have been another cue's end too, so this reads any events that are left.
  if [[ $was_halted ]]; then give_up "a piece was halted in the cue $cue"; fi
  if [[ $mishap ]]; then trouble=${trouble:-"$mishap the cue $cue"}; fi
  cue=
}

ask WATCH
while read -r request || [[ $request ]]; do  # A file's last line may have no newline.
  IFS=$' \t\r\f' read -r verb rest <<<"${request%%#*}"
  [[ $verb ]] || continue
  if [[ $verb == GO && $trouble && ! -t 0 ]]; then give_up "$trouble"; fi
  if [[ $verb == GO ]]; then hold; hold; fi
  ask "$verb $rest"
  echo "$reply"
  case "$verb $reply" in
    "CHECK OK "* | "GAPS OK "* | "STATUS OK "*)
      for ((left = ${reply#OK }; left > 0; left--)); do read -r line <&3; echo "$line"; done ;;
    "GO OK") hold_to_the_end "${rest//[[:space:]]/}" ;;
    "CHECK ERR "* | "GAPS ERR "*) ;;
    "$verb ERR "*) trouble=${trouble:-"a request was refused: $verb $rest"} ;;
  esac
done
