#!/bin/sh
# Tests the output and exit codes of the built program, $PROGRAM. It runs in an empty folder.
set -eu

# Runs the program, saves what it prints in the files out and err, and checks its exit code.
run() {
  expected=$1
  shift
  code=0
  "$PROGRAM" "$@" > out 2> err || code=$?
  [ "$code" = "$expected" ] || { echo "$*: exit code $code, not $expected: $(cat err)"; exit 1; }
}

has() {
  grep -qE -- "$2" "$1" || { echo "expected '$2' in $1, but got: $(cat "$1")"; exit 1; }
}

run 0 --help
has out usage
has out --refine
has out 'negative time step'

run 2 --cells 7
has err 'at least 8'

# The built program's vector code is exact on a large ring whose last row is part full.
for shape in square bell triangle sine spike packet; do
  for c in 1 -1; do
    run 0 --brief --shape $shape --cells 5003 --time-step $c --laps 2.5 upwind
    has out '1  upwind +0%  exact'
  done
done

# A million cells, with a run that would never end if it weren't stopped.
run 0 --cells 1000000 --steps 1000000000000 downwind
has out 'BLEW UP, stopped at step 6 '

# As many weights as the ring has cells.
run 0 --brief --cells 2001 --steps 50 -c 1000 "wide=1$(printf ',0%.0s' $(seq 2000))"
has out '1  wide +0%  exact'

# The most doublings, which reach 65,536 cells.
run 0 --shape sine --steps 2 --refine 10
has out '^65,536  2,048 +1.4e-4%   1.00  accurate'
has out '^65,536  2,048 +6.5e-9%   2.00  accurate'
! grep -E '.{79}' out || { echo "those lines are too wide"; exit 1; }
