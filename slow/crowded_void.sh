#!/bin/sh
# Runs slow/crowded_void.py. Run it from the project's top, after `stet build`.
set -eu
DATA=$(mktemp -d)
trap 'rm -rf "$DATA"' EXIT
export DATA PORT="${PORT:-8391}"
env -u DATABASE_URL ROUNDS="${ROUNDS:-500000}" PYTHONPATH=test PROGRAM=tmp/main \
  URL="http://127.0.0.1:$PORT" kit/bin/with-database slow/crowded_void.py
