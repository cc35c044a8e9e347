#!/bin/sh
# Runs test/flood.stet at full size, which takes up to an hour and 2 GB of disk. Most of that is the
# last run, where memory is so short that keyed orders often wait.
set -e
cd "$(dirname "$0")/.."
stet build
stet build test/flood.stet --dev -o tmp/flood

top=$PWD
folder=$(mktemp -d)
trap 'rm -rf "$folder"' EXIT
cd "$folder"
export PORT="${PORT:-8099}"
export PROGRAM="$top/tmp/main" URL="http://127.0.0.1:$PORT"

ACCOUNTS=400 MEMORY=256M FUEL_ONLY=1 "$top/tmp/flood"
rm -r data

# These keep memory over half full, which is when the library would drop replies.
ACCOUNTS=400 FUEL_ONLY=1 "$top/tmp/flood"
rm -r data
ACCOUNTS=400 HEAVIEST=1 "$top/tmp/flood"
echo "The game stayed open."
