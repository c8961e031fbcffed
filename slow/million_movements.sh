#!/bin/sh
# Runs test/large_plant.py on over a million movements, with ten thousand reworks among them. It
# takes about six minutes. Run it from the project's top, after `stet build`.
set -eu
DATA=$(mktemp -d)
trap 'rm -rf "$DATA"' EXIT
export DATA PORT="${PORT:-8390}"
env -u DATABASE_URL ROUNDS=250000 PROGRAM=tmp/main URL="http://127.0.0.1:$PORT" \
  kit/bin/with-database test/large_plant.py
