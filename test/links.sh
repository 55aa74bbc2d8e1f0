#!/bin/sh
# On a real disk, a link can't trick the built program into overwriting an original.
set -eu

refuses() {
  expected=$1
  shift
  code=0
  "$PROGRAM" "$@" 2> errors || code=$?
  [ "$code" = "$expected" ] || { echo "$*: exited with $code: $(cat errors)"; exit 1; }
}

echo 'x = 1' > gate.py
mkdir small

# The output is a link to its own original.
ln -s ../gate.py small/gate.py
refuses 3 gate.py --out small
[ "$(cat gate.py)" = 'x = 1' ]
rm small/gate.py

# One original is a link to where another's output goes.
echo 'y = 2' > small/gate.py
ln -s small/gate.py lake.py
refuses 2 gate.py lake.py --out small
[ "$(cat lake.py)" = 'y = 2' ]
