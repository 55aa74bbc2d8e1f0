"""Starts the post at the north junction."""
from pathlib import Path

from signs import board

# Each line has a trail's name and its length in kilometres.
for line in Path(__file__).with_name("trails.txt").read_text().splitlines():
    print(board.directions(line))
