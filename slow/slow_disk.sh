#!/bin/bash
# Plays 100 phrases while each sync takes 30 s, for 190 s. The store compacts itself in that time,
# which the short run in test/ doesn't reach. It takes over four minutes. Run `stet build` first.
set -e

project=$(cd "$(dirname "$0")/.." && pwd)
folder=$(mktemp -d)
trap 'rm -r "$folder"' EXIT

run() {
  mkdir "$folder/$1" && cd "$folder/$1"
  PROGRAM=$project/tmp/main PORT=$2 SKIP_FILE=/dev/stderr "$project/test/slow_disk.py" 100 30 190 "$1"
}

run fails 7301 &
failing=$!
run succeeds 7302
wait $failing
