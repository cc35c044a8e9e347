#!/bin/sh
# Runs test/flood.stet at full size, which takes about five minutes and 2 GB of disk.
set -e
cd "$(dirname "$0")/.."
stet build
stet build test/flood.stet --dev -o tmp/flood

top=$PWD
folder=$(mktemp -d)
trap 'rm -rf "$folder"' EXIT
cd "$folder"
export PORT="${PORT:-8099}"
PROGRAM="$top/tmp/main" URL="http://127.0.0.1:$PORT" ACCOUNTS=400 MEMORY=256M "$top/tmp/flood"
echo "The game stayed open."
