#!/usr/bin/env bash
# The desk takes a request however the server would.
source "$(dirname "$0")/helpers.sh"

cat >requests <<'END'
WINCH w at=0,0,9 capacity=9 speed=1
PIECE p on=w size=1,1,1 weight=5 height=0

CUE c p to=1
CHECK c
FIXED f at=1.3,0 size=1,1,1 height=2.4
GAPS c
REMOVE fixed f
GO c
STATUS
REMOVE piece p
REMOVE winch w
END

cat >expected <<'END'
OK
OK
OK
OK 3
cue c time=2.000
move p height=1.000 lowest=1.000 tilt=0.0,0.0 wait=0.000 time=2.000
rope w speed=1.000 load=5.5 capacity=9.0
OK
OK 1
gap p with=f distance=0.500 cue=c time=2.0
OK
OK
EVENT started c
EVENT done c
OK 2
piece p height=1.000 lowest=1.000 tilt=0.0,0.0
winch w capacity=9.0 piece=p height=1.000 load=5.0
OK
OK
END

in_lower_case() { tr A-Z a-z; }
with_crlf() { sed $'s/$/\r/'; }
with_comments() { sed $'s/^/\t/; s/$/#note/'; }
without_last_newline() { printf %s "$(cat)"; }

for rewrite in cat in_lower_case with_comments without_last_newline with_crlf; do
  start_desk desk < <($rewrite <requests)
  wait $player
  grep -v '^EVENT piece' desk.out | diff expected - || { echo "the desk is wrong $rewrite"; exit 1; }
done

# A page break is a blank, with or without a comment after it.
set_up_wall_and_moon
for page_break in $'\f# Act 2' $'\f'; do
  play "CLEAR s" "$page_break" "GO in"
  wait $player
  grep -q '^EVENT done in$' desk.out
done
