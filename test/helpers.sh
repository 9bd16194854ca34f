# What the shell scripts share. Each starts in an empty folder.

eventually() {
  for _ in $(seq 300); do
    if "$@" 2> /dev/null; then return; fi
    sleep 0.1
  done
  echo "never true: $*"
  exit 1
}

is_gone() { ! kill -0 "$1"; }

# Starts a runner, and waits until one of its commands has written the file "pid".
start_runner() {
  rm -f pid
  "$PROGRAM" run plan.json --data data > out 2> log &
  runner=$!
  trap 'kill -KILL $runner 2> /dev/null || true' EXIT
  eventually test -s pid
}

# This ignores SIGTERM, and hangs in a process that has left its group.
stubborn="trap '' TERM; setsid sleep 100 & echo \$! > pid; wait"
