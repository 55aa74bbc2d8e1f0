#!/bin/sh
# On a real disk, a link can't trick the built program into overwriting an original.
set -eu

refuses() {
  expected=$1
  shift
  code=0
  "$PROGRAM" "$@" 2> errors || code=$?
  [ "$code" = "$expected" ] || { echo "$*: exited with $code: $(cat errors)"; exit 1; }
}

echo 'x = 1' > gate.py
mkdir small

# The output is a link to its own original.
ln -s ../gate.py small/gate.py
refuses 3 gate.py --out small
[ "$(cat gate.py)" = 'x = 1' ]
rm small/gate.py

# One original is a link to where another's output goes.
echo 'y = 2' > small/gate.py
ln -s small/gate.py lake.py
refuses 2 gate.py lake.py --out small
[ "$(cat lake.py)" = 'y = 2' ]

# Below --out, a link leads into an input folder by way of one that the command line doesn't name.
mkdir -p post/signs copy elsewhere
echo 'x = 1' > post/signs/board.py
ln -s ../post elsewhere/post
ln -s ../elsewhere/post/signs copy/signs
refuses 2 post --out copy
rm copy/signs

# An earlier output is the original itself, under a second name.
mkdir copy/signs
ln post/signs/board.py copy/signs/board.py
refuses 2 post --out copy

# A pipe isn't waited for, and a link to one, or out of the folder, isn't followed.
mkfifo post/pipe
ln -s pipe post/tap
ln -s ../gate.py post/gate.py
refuses 1 post --out fresh
[ "$(grep -c '^shrink: post/' errors)" = 3 ]
[ ! -e fresh ]
[ "$(cat post/signs/board.py)" = 'x = 1' ]
