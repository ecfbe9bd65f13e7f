#!/usr/bin/env bash
# Plays examples/forest.txt through the desk.
source "$(dirname "$0")/helpers.sh"

start_desk desk <"$project/examples/forest.txt"
wait $player
grep -v -e '^EVENT piece' -e '^OK$' desk.out >output
diff - output <<'END'
ERR clash piece=forest with=moon time=2.5 cue=reveal
OK 6
cue reveal time=5.700
move forest height=6.500 lowest=5.914 tilt=7.2,0.0 wait=0.000 time=5.700
rope left speed=1.277 load=174.2 capacity=250.0
rope right speed=1.489 load=187.8 capacity=250.0
move moon height=14.000 lowest=14.000 tilt=0.0,0.0 wait=0.000 time=5.700
rope spot speed=1.277 load=28.3 capacity=60.0
EVENT started reveal
EVENT done reveal
EVENT started restore
EVENT fault left kind=slack
EVENT stopped restore reason=fault
OK 5
piece forest height=3.250 lowest=2.947 tilt=3.6,0.0
piece moon height=14.000 lowest=14.000 tilt=0.0,0.0
winch left capacity=250.0 piece=forest height=3.000 load=0.0 fault=slack
winch right capacity=250.0 piece=forest height=3.500 load=155.9
winch spot capacity=60.0 piece=moon height=14.000 load=25.0
END
