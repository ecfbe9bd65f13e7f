#!/usr/bin/env bash
# desk.sh PORT
#
# A small operator's desk. It sends each line of its input to the server, and prints the reply.
# After a GO it holds the button until the cue ends, so press Ctrl-C to let go.
set -e
shopt -s nocasematch
exec 3<>"/dev/tcp/127.0.0.1/$1"

# Sends a request, and leaves the first line of the answer in $reply.
ask() {
  echo "$1" >&3
  while read -r reply <&3; do
    [[ $reply == EVENT* ]] || return 0
    echo "$reply"
  done
  exit 1
}

hold() {
  ask "HOLD $stamp"
  read -r _ stamp _ <<<"$reply"
}

ask WATCH
while read -r request || [[ $request ]]; do  # A file's last line may have no newline.
  IFS=$' \t\r' read -r verb rest <<<"${request%%#*}"
  [[ $verb ]] || continue
  if [[ $verb == GO ]]; then hold; hold; fi
  ask "$verb $rest"
  echo "$reply"
  case "$verb $reply" in
    "CHECK OK "* | "STATUS OK "*)
      for ((left = ${reply#OK }; left > 0; left--)); do read -r line <&3; echo "$line"; done ;;
    "GO OK")
      until [[ $reply == *" running=0" ]]; do sleep 0.2; hold; done ;;
  esac
done
