// Starts the process of a check, or of a `notify` in the same way. Finding and loading a program
// can hang, as on a dead mount, and a process can't be timed until it has started. So the runner
// starts a copy of itself, which then becomes the check's program, under the check's timeout.
import exec
import ./plan { Words }

// This is the running program, even if its file has since been replaced.
pub const own_program = "/proc/self/exe"

// What to run for a check's try, or for a `notify`.
pub data Command { words: Words, timeout: Duration, variables: List<exec.Variable> = [] }

// In a tree, whatever a check starts is killed with it, even if the runner itself is killed.
pub fn start(command: Command) -> exec.StartResult {
  var arguments: List<Text> = ["launch", "--"]
  arguments.extend(command.words)
  exec.start(exec.any_program(own_program, arguments), exec.Start {
    error: :pipe,
    env: command.variables,
    group: :tree(0s),
  })
}

// This is the copy's part. It returns only if the program can't be started, with a shell's exit
// code for that.
pub fn become(command: [Text]) -> u8 {
  // A check that never ran is never good.
  claim result != 0

  reason = exec.replace(exec.any_program(command[0], command[1..]))
  if reason is :invalid {
    Log.line("couldn't start: it isn't a program")
  } else {
    Log.line("couldn't start: {reason}")
  }

  127
}
