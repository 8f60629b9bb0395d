#!/bin/sh
# Runs test/run.stet with a catalog of 100,000 parts, which takes over a minute.
set -e
cd "$(dirname "$0")/.."
stet build
stet build test/run.stet --dev -o tmp/run

built=$PWD/tmp
scratch=$(mktemp -d)
trap 'rm -rf "$scratch"' EXIT
cd "$scratch"
export PORT="${PORT:-8091}"
CATALOG_SIZE=100000 PROGRAM="$built/main" URL="http://127.0.0.1:$PORT" "$built/run"
