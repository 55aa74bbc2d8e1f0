#!/bin/sh
# On a real disk, outputs get their originals' permissions, and nothing else's change.
set -eu

has() {
  mode=$(python3 -c 'import os, sys; print(f"{os.stat(sys.argv[1]).st_mode & 0o7777:o}")' "$2")
  [ "$mode" = "$1" ] || { echo "$2 has $mode, and not $1"; exit 1; }
}

printf '#!/usr/bin/env python3\nprint( "Falls" )\n' > start.py
echo 'key = 7' > secret.py
ln -s secret.py key.py
chmod 4755 start.py
chmod 400 secret.py

# The earlier output is open to all, and shares its file with another name.
mkdir small
echo old > notes
chmod 666 notes
ln notes small/key.py

for mask in 000 077; do
  (umask $mask; "$PROGRAM" start.py key.py --out small > /dev/null)
  has 755 small/start.py
  has 644 small/start.py.names.csv
  has 600 small/key.py
  has 600 small/key.py.names.csv
done

[ "$(small/start.py)" = Falls ]
has 4755 start.py
has 400 secret.py
has 666 notes
[ "$(cat notes)" = old ]

# A private folder's copy is private, though the folders made on the way to it aren't.
umask 022
mkdir -p post/.keys
echo 'x = 1' > post/main.py
echo 7 > post/.keys/key.txt
ln -s ./.keys/./key.txt post/key.txt
chmod 750 post
chmod 700 post/.keys
"$PROGRAM" post --out new/posts/names/small --tables new/posts/names > /dev/null
has 755 new/posts
has 750 new/posts/names
has 750 new/posts/names/small
has 600 new/posts/names/small/key.txt

# No folder guards a pipe.
echo 'y = 2' | "$PROGRAM" /dev/stdin post --out piped > /dev/null
[ "$(cat piped/stdin)" = y=2 ]
