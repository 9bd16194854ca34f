#!/bin/sh
# Tries alerts with real `notify` commands and signals. It runs in an empty folder.
set -eu
. "$(dirname "$0")/helpers.sh"

# Writes a plan from its one check's program, and its alert's shell line and timeout.
write_plan() {
  cat > plan.json <<END
{"groups": {"web/eu 1": {"objective": 50,
  "checks": {"home": {"command": ["$1"], "interval": "10m", "timeout": "30s"}},
  "alerts": {"page": {"burn": 1.5, "long": "1h", "short": "30m", "notify": ["sh", "-c", "$2"], "timeout": "$3"}}}}}
END
}

run_round() { "$PROGRAM" run plan.json --data data --rounds 1 > out 2> log; }

# Compares the exit code of `alerts`, and its row's state and notice.
expect_alert() {
  code=0
  "$PROGRAM" alerts plan.json --data data > table || code=$?
  got="$code $(awk 'NR > 1 { print $4, $5 }' table)"
  [ "$got" = "$1" ] || { echo "expected '$1', but got '$got'"; cat log; exit 1; }
}

# A timeout kills all that `notify` started, and gives no event.
write_plan false "echo no route >&2; $stubborn" 2s
mkdir data
expect_alert '4 no-data -'
run_round
grep -q 'notify killed at its timeout .* stderr="no route"' log
tr -s ' ' < out | grep -qx 'web/eu 1 50% 0 1 0 0 -1 2.00x'
is_gone "$(cat pid)" 2> /dev/null
expect_alert '3 firing undelivered'

# So does a second Ctrl-C, and so does SIGKILL.
write_plan false "$stubborn" 60s
start_runner
kill -INT $runner
eventually grep -q stopping log
kill -INT $runner
wait $runner
is_gone "$(cat pid)" 2> /dev/null
start_runner
kill -KILL $runner
eventually is_gone "$(cat pid)"
expect_alert '3 firing undelivered'

# The notice still has its first figures. It gets the runner's variables, and its own come first.
export BUDGET_STATE=stale BUDGET_TEAM=sre
write_plan true 'env | grep ^BUDGET_ | sort >> told' 30s
run_round
expect_alert '0 ok firing'
run_round
expect_alert '0 ok resolved'
sed 's/=[0-9-]*T[0-9:.]*Z$/=UTC/' told > got
cmp got - <<'END'
BUDGET_ALERT=page
BUDGET_GROUP=web/eu 1
BUDGET_LONG=2.00x
BUDGET_REMAINING=-1
BUDGET_SHORT=2.00x
BUDGET_STATE=firing
BUDGET_TEAM=sre
BUDGET_TIME=UTC
BUDGET_ALERT=page
BUDGET_GROUP=web/eu 1
BUDGET_LONG=1.20x
BUDGET_REMAINING=-1
BUDGET_SHORT=1.20x
BUDGET_STATE=resolved
BUDGET_TEAM=sre
BUDGET_TIME=UTC
END
