#!/bin/sh
# Tries the built program, $PROGRAM, with real processes and signals. It runs in an empty folder.
set -eu
. "$(dirname "$0")/helpers.sh"

# Writes a plan with one group, from pairs of a shell line and its timeout.
write_plan() {
  checks=''
  while [ $# -gt 0 ]; do
    checks="$checks${checks:+,} \"c$#\": {\"command\": [\"sh\", \"-c\", \"$1\"],
      \"interval\": \"1h\", \"timeout\": \"$2\"}"
    shift 2
  done
  echo "{\"groups\": {\"site\": {\"objective\": 50, \"checks\": {$checks}}}}" > plan.json
  rm -rf data pid go
}

# Compares the good, failed, timed-out, abandoned and running checks of the only window.
expect_window() {
  got=$("$PROGRAM" report plan.json --data data --windows | awk 'NR > 1 { print $3, $4, $5, $6, $7 }')
  [ "$got" = "$1" ] || { echo "expected '$1', but got '$got'"; cat log; exit 1; }
}

# Each kind of exit is one event, and a timeout kills all that the check started.
write_plan true 30s 'echo no route >&2; exit 7' 30s 'kill -KILL $$' 30s 'yes >&2' 2s "$stubborn" 5s
"$PROGRAM" run plan.json --data data --rounds 1 > out 2> log
expect_window '1 2 2 0 0'
tr -s ' ' < out | grep -qx 'site 50% 1 4 0 2 -2 1.60x'
grep -q 'check exited with 7 .* stderr="no route"' log
grep -q 'check died of signal 9' log
is_gone "$(cat pid)" 2> /dev/null

# A check gets its words as they are, even those that look like the runner's own options.
printf '#!/bin/sh\nprintf "[%%s]" "$@" > words\n' > show
: > empty
chmod +x ./show empty
rm -rf data
cat > plan.json <<'END'
{"groups": {"site": {"objective": 50, "checks": {
  "words": {"command": ["./show", "--data", ".", "--", "--help", "", "a b"], "interval": "1h", "timeout": "30s"},
  "option": {"command": ["--help"], "interval": "1h", "timeout": "30s"},
  "empty": {"command": ["./empty"], "interval": "1h", "timeout": "30s"}}}}}
END
"$PROGRAM" run plan.json --data data --rounds 1 > out 2> log
expect_window '1 2 0 0 0'
[ "$(cat words)" = '[--data][.][--][--help][][a b]' ]
grep -q "option.* stderr=\"couldn't start: no such file" log
grep -q "empty.* stderr=\"couldn't start: it isn't a program" log

# SIGTERM lets a running check finish.
write_plan 'echo $$ > pid; until [ -e go ]; do sleep 0.1; done' 60s
start_runner
kill -TERM $runner
eventually grep -q stopping log
expect_window '0 0 0 0 1'
touch go
wait $runner
expect_window '1 0 0 0 0'

# A second Ctrl-C abandons it.
write_plan "$stubborn" 60s
start_runner
kill -INT $runner
eventually grep -q stopping log
kill -INT $runner
wait $runner
expect_window '0 0 0 1 0'
is_gone "$(cat pid)" 2> /dev/null

# So does SIGKILL, which leaves no process behind either.
write_plan "$stubborn" 60s
start_runner
kill -KILL $runner
eventually is_gone "$(cat pid)"
expect_window '0 0 0 1 0'

# A check that overruns while the runner is suspended has still timed out.
write_plan 'echo $$ > pid; until [ -e go ]; do sleep 0.1; done' 5s
start_runner
kill -STOP $runner
sleep 5
touch go
sleep 0.5
kill -CONT $runner
kill -TERM $runner
wait $runner
expect_window '0 0 1 0 0'
