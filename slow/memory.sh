#!/bin/bash
# Runs test/memory.py with more limits than the gate has time for. Run it after `stet build`.
set -e
top=$(cd "$(dirname "$0")/.." && pwd)
folder=$(mktemp -d)
trap 'rm -r "$folder"' EXIT
cd "$folder"
PROGRAM="$top/tmp/main" PORT="${PORT:-7000}" "$top/test/memory.py" 16 17 18 20 24 32 40
