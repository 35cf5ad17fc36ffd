#!/bin/sh
# Runs a curved panel with larger and larger margins through the built program, $PROGRAM.
set -eu
. "$(dirname "$0")/jobs.sh"

# run_panel MARGIN CODE expects that exit code.
run_panel() {
  echo "with a margin of $1"
  write_panel "$(throat 700 1000)" "\"margin\": $1"
  run_job "$2"
}

for margin in 0 50; do
  run_panel "$margin" 0
done

# The search for an order that keeps this one reaches the usual limit.
run_panel 200 4

# No order keeps these, but that doesn't make the part impossible.
for margin in 400 100000; do
  run_panel "$margin" 3
  grep -q '^Margin not kept: ' out
  grep -q 'enters the margin around the frame (throat)' out
done
