#!/usr/bin/env bash
# If a piece is halted in the desk's cue, the desk holds until that ends, and then gives up.
source "$(dirname "$0")/helpers.sh"

set_up_wall_and_moon
set_up "CUE set moon to=0" "CUE SET wall to=10 time=4"

expect_to_give_up() {
  if wait "$1"; then echo "the desk didn't fail"; exit 1; fi
  diff - desk.err <<<"desk: giving up, because a piece was halted in the cue $2"
  if grep 'EVENT started both' desk.out; then exit 1; fi
}

# The rest of the cue goes on.
play "GO in" "GO both"
await "EVENT piece moon height=10."
send "HALT moon"
expect_to_give_up $player in
tail -n 2 desk.out | cut -d ' ' -f 1-4 >ending
diff - ending <<'END'
EVENT piece wall height=9.000
EVENT done in
END

# The halt ends the cue, and a second desk takes no notice.
play "GO set" "GO both"
first=$player
await "EVENT started set"
start_desk other <<<"GO SET"
second=$player
await "EVENT started SET"
send "HALT moon"
expect_to_give_up $first set
wait $second
grep -q '^EVENT done SET$' other.out
