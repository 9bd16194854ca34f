#!/bin/sh
# Tries the built program, $PROGRAM, in an empty folder.
set -eu

cat > plan.json <<'PLAN'
{"groups": {"site": {"objective": 50, "checks": {
  "silent": {"command": ["true"], "interval": "1s", "timeout": "20s"}
}}}}
PLAN

mkdir data
"$PROGRAM" report plan.json --data data | tr -s ' ' | grep -qx 'site 50% 0 0 0 0 0 -'
