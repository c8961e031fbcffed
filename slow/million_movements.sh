#!/bin/sh
# Runs test/large_plant.py on over a million movements, with ten thousand reworks among them, and
# test/long_runs.py on as many. It takes about ten minutes. Run it from the project's top, after
# `stet build`.
set -eu
TOP=$(mktemp -d)
trap 'rm -rf "$TOP"' EXIT
export PORT="${PORT:-8390}"
for script in large_plant long_runs; do
  env -u DATABASE_URL DATA="$TOP/$script" ROUNDS=250000 RUNS=200 PROGRAM=tmp/main \
    URL="http://127.0.0.1:$PORT" kit/bin/with-database "test/$script.py"
done
