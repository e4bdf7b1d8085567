#!/bin/sh
# Holds each plan of test/waves.py to 10 seconds. Run it on four idle cores, after `stet build`.
set -eu

project=$(cd "$(dirname "$0")/.." && pwd)
folder=$(mktemp -d)
trap 'rm -r "$folder"' EXIT
cd "$folder"
PROGRAM=${PROGRAM:-$project/tmp/main} "$project/test/waves.py" 10
