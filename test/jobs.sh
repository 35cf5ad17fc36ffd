# Writes and runs job files for the scripts beside this one, which read it with `.`. It has no #!
# line, so it isn't run as a test.

# A script may set these again before it writes a job.
k_factor=0.44
punch='[[0, 0], [5, 10], [5, 120], [-5, 120], [-5, 10]]'
die='[[-15, 0], [-8, 0], [0, -12], [8, 0], [15, 0], [15, -60], [-15, -60]]'

ram_and_bed='
  {"name": "ram", "on_ram": true, "outline": [[-30, 120], [30, 120], [30, 400], [-30, 400]]},
  {"name": "bed", "on_ram": false, "outline": [[-50, -60], [50, -60], [50, -400], [-50, -400]]}'

# throat X TOP prints a fixed frame part that stands behind the die, from X on.
throat() {
  outline="[[$1, -400], [$(($1 + 50)), -400], [$(($1 + 50)), $2], [$1, $2]]"
  echo "{\"name\": \"throat\", \"on_ram\": false, \"outline\": $outline}"
}

# bend ANGLE DIRECTION prints a bend with a radius of 2 mm.
bend() {
  echo "{\"angle\": $1, \"radius\": 2, \"direction\": \"$2\"}"
}

# cycle COUNT ITEM... prints COUNT items with commas between, taking the given ones in turn.
cycle() (
  count=$1 items=
  shift
  for _ in $(seq "$count"); do
    items="${items:+$items, }$1"
    set -- "$@" "$1"
    shift
  done

  echo "$items"
)

# write_job STRAIGHTS BENDS FRAME [FIELDS] writes job.json. FIELDS are any more of the machine's.
write_job() {
  cat > job.json <<END
{
  "part": {"thickness": 2, "k_factor": $k_factor, "straights": [$1], "bends": [$2]},
  "machine": {"open_height": 10, "punch": $punch, "die": $die, "frame": [$3]${4:+, $4}}
}
END
}

# write_panel FRAME [FIELDS] writes a job for a curved panel of thirty shallow bends.
write_panel() {
  write_job "$(cycle 31 40)" "$(cycle 30 "$(bend 3 up)")" "$@"
}

# run_job CODE [SECONDS] runs job.json through the built program, expects that exit code, and leaves
# the output in the file out. The default time limit leaves room for a slow or busy computer.
run_job() {
  code=0
  timeout "${2:-180}" "$PROGRAM" job.json > out || code=$?
  if [ "$code" != "$1" ]; then
    echo "expected exit code $1, but got $code: $(tail -n 1 out)"
    exit 1
  fi
}
