#!/bin/sh
# Runs test/crowd.py at the size that once stalled every client, which takes about a quarter of an
# hour. Start it in an empty folder, with PROGRAM and PORT set.
DUE=500000 PATIENCE=3 exec "$(dirname "$0")/../test/crowd.py"
