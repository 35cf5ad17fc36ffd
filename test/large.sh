#!/bin/sh
# Runs parts with far more bends than usual through the built program, $PROGRAM.
set -eu

# write_job COUNT STRAIGHT ANGLE DIRECTION... repeats the directions for COUNT bends.
write_job() {
  count=$1 straight=$2 angle=$3
  shift 3
  straights=$straight bends=
  for _ in $(seq "$count"); do
    straights="$straights, $straight"
    bends="${bends:+$bends, }{\"angle\": $angle, \"radius\": 2, \"direction\": \"$1\"}"
    set -- "$@" "$1"
    shift
  done

  cat > job.json <<END
{
  "part": {"thickness": 2, "k_factor": 0.5, "straights": [$straights], "bends": [$bends]},
  "machine": {
    "open_height": 10,
    "punch": [[0, 0], [5, 10], [5, 400], [-5, 400], [-5, 10]],
    "die": [[-15, 0], [-8, 0], [0, -12], [8, 0], [15, 0], [15, -400], [-15, -400]],
    "frame": []
  }
}
END
}

# A corrugated sheet. Its length is 201 * 60 + 200 * π / 2.
write_job 200 60 30 up down down up
"$PROGRAM" job.json > out
grep -qx 'Flat length: 12374.16 mm' out
[ "$(grep -cE '(top|bottom) +[AB]$' out)" = 200 ]

# The search's limit leaves room for a much longer one.
write_job 500 40 45 up down
"$PROGRAM" job.json > out
[ "$(grep -cE '(top|bottom) +[AB]$' out)" = 500 ]

# A tube closes on the punch whichever bend is last, so the search has many orders to rule out.
for count in 15 40; do
  write_job "$count" $((375 / count)) $((360 / count)) up
  code=0
  "$PROGRAM" job.json > out || code=$?
  [ "$code" = 1 ]
  grep -q '^In the way: the punch' out
  grep -qE '^- And [0-9]+ more\.$' out
done
