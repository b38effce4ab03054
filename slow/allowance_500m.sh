#!/bin/sh
# Fills a real rig's allowance twice over, which takes about two minutes. Run `stet build` first.
set -e
project=$(cd "$(dirname "$0")/.." && pwd)
scratch=$(mktemp -d)
trap 'rm -rf "$scratch"' EXIT
cd "$scratch"
PROGRAM="$project/tmp/main" python3 "$project/test/allowance.py" 500 2
