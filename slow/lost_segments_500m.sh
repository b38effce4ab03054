#!/bin/sh
# Loses all that a real rig's allowance holds, which takes about three minutes. Run `stet build` first.
set -e
project=$(cd "$(dirname "$0")/.." && pwd)
scratch=$(mktemp -d)
trap 'rm -rf "$scratch"' EXIT
cd "$scratch"
PROGRAM="$project/tmp/main" python3 "$project/test/lost_segments.py" 30000
