#!/usr/bin/env bash
# README.md's first scene change runs as it's shown.
source "$(dirname "$0")/helpers.sh"

# Each of the scene's blocks begins with a request, and ends at a blank line.
sed -n '/^    > /,/^$/s/^    //p' "$project/README.md" >scene
grep -q '^> GO ' scene
start_desk desk < <(sed -n 's/^> //p' scene)
wait $player
diff <(grep -v '^> ' scene) <(grep -v '^EVENT piece' desk.out)
