#!/usr/bin/env python3
# Runs checks while nobody reads the log, which a simulated machine can't do.
import os
import signal
import socket
import subprocess

from helpers import PROGRAM, counts, shell_check, wait_until, write_plan


# The noisy checks' lines overfill a pipe in the first round, and a socket too.
def groups_with(interval):
    checks = {
        "noisy": {f"c{n}": shell_check("printf %0300d 0 >&2; exit 1", interval, "60s") for n in range(300)},
        "healthy": {f"c{n}": shell_check("sleep 1", interval, "60s") for n in range(20)},
        "hung": {"c": shell_check("sleep 10; touch overran", interval, "2s")},
    }
    return {name: {"objective": 50, "checks": checks[name]} for name in checks}


write_plan(groups_with(interval="1s"))
EXPECTED = [[0, 600, 0], [40, 0, 0], [0, 2, 0]]


def command(verb, data, plan="plan.json"):
    return [PROGRAM, verb, plan, "--data", data]


def wait_for_report(runner, data, is_ready):
    def report():
        return subprocess.run(command("report", data), capture_output=True).stdout

    wait_until(lambda: is_ready(counts(report())), runner, timeout=45, pause=0.2)


# Returns the runner once every check has ended and been saved, with its log still unread.
def run_unread(data, log):
    runner = subprocess.Popen([*command("run", data), "--rounds", "2"], stdout=subprocess.PIPE, stderr=log)
    wait_for_report(runner, data, lambda groups: groups == EXPECTED)
    return runner


def exit_code(runner):
    try:
        return runner.wait(30)
    finally:
        runner.kill()


def expect_exit(runner):
    assert exit_code(runner) == 0
    assert counts(runner.stdout.read()) == EXPECTED
    assert not os.path.exists("overran")


def expect_every_line(log):
    assert log.count(b'stderr="' + b"0" * 300 + b'"\n') == 600, log[-1000:]
    assert log.count(b"warn: check killed at its timeout") == 2, log[-1000:]


# A supervisor's log usually has the budgets too. This runner's exit is checked last, since it's slow.
unread, shared_log = socket.socketpair()
shared_log.setsockopt(socket.SOL_SOCKET, socket.SO_SNDBUF, 4096)
sharing = subprocess.Popen([*command("run", "shared"), "--rounds", "2"], stdout=shared_log, stderr=shared_log)
wait_for_report(sharing, "shared", lambda groups: groups == EXPECTED)
sharing.send_signal(signal.SIGTERM)

# A reader that comes back gets every line.
runner = run_unread("pipe", subprocess.PIPE)
assert runner.poll() is None, "the log never stalled"
expect_every_line(runner.stderr.read())
expect_exit(runner)

# One that never does can't keep the runner from stopping. A supervisor's log is often a socket.
ours, theirs = socket.socketpair()
theirs.setsockopt(socket.SOL_SOCKET, socket.SO_SNDBUF, 4096)
runner = run_unread("socket", theirs)
assert runner.poll() is None, "the log never stalled"
runner.send_signal(signal.SIGTERM)
expect_exit(runner)

# One signal is enough if it comes mid-run too. An endless run of 1s rounds would need too many files.
write_plan(groups_with(interval="2m"), "endless.json")
runner = subprocess.Popen(command("run", "signaled", "endless.json"), stdout=subprocess.DEVNULL, stderr=subprocess.PIPE)
wait_for_report(runner, "signaled", lambda groups: groups and groups[0][1] >= 300)
runner.send_signal(signal.SIGTERM)
assert exit_code(runner) == 0

# A reader that has gone changes nothing.
read_end, write_end = os.pipe()
os.close(read_end)
expect_exit(run_unread("closed", write_end))

# In a file that has both streams, the budgets follow the log and overwrite none of it.
with open("both", "w+b") as both:
    subprocess.run([*command("run", "file"), "--rounds", "2"], stdout=both, stderr=both, timeout=60)
    both.seek(0)
    log, _, table = both.read().rpartition(b"group  ")
expect_every_line(log)
assert counts(table) == EXPECTED, table

# The budgets that nobody read are lost, and didn't keep their runner from stopping.
assert exit_code(sharing) == 1
