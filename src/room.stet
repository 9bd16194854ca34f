// Shares out the runner's open files as places, one for each running command. Each check and each
// `notify` owns a place, so those that hang and pile up can only use the spare ones, and never keep
// another from starting. There have to be places for all the turns that the plan lets be under way
// together.
import ./plan { AlertName, CheckName, Plan }

pub type Owner = check(CheckName) | notify(AlertName)

// A running command has a pipe for its errors, and three more for watching its processes.
const files_per_run = 4

// These are kept for saves, the log, and the commands that are being started.
const own_files = 64

fn files_needed(places: i128) -> i128 { own_files + places * files_per_run }

pub data TooFewFiles { owners: Size, places: i128, limit: Int }

pub TooFewFiles is Shown {
  fn text(self) -> LogLine {
    // To the operator, a `notify` counts as one more check.
    files = files_needed(@places)
    reason: LogLine = if @places > @owners { " as their turns can overlap" } else { "" }
    "{@owners} checks need {files} open files{reason}, but the limit is {@limit} (ulimit -Hn)"
  }
}

// `runs` has the number of running copies of each owner's command.
pub type Room {
  pub readonly runs: Map<Owner, Size>,
  pub readonly spare: Int,
  limit: ProofOnly<Int>,
}
  claim @spare >= 0

  // The places fit the limit on open files, and none is ever lost.
  claim 0 <= @limit - 64 - 4 * (@runs.values().sum(count => max(count, 1)) + @spare) < 4

pub fn Room.for_plan(plan: Plan, rounds: Int?, limit: Int) -> Room {
  checks = plan.check_names().map(name => Owner.check(name))
  notifies = plan.notifying_alerts().map(name => Owner.notify(name))
  Room.new(Set.of(checks + notifies), plan.turns_together(rounds) + notifies.size, limit)
}

// Fails unless the limit has this many places, counting those that have an owner.
pub fn Room.new(owners: Set<Owner>, places: i128, limit: Int) -> Room {
  require places >= owners.size
  claim fails == (limit < 64 + 4 * places)
  claim if succeeds {
    result.runs.size == owners.size
      and owners.size + result.spare >= places
      and result.limit == limit
  }

  claim if succeeds {
    every owner in owners { result.runs.get(owner) == 0 }
  }

  if limit < files_needed(places) { fail TooFewFiles { owners: owners.size, places, limit } }

  var runs = Map<Owner, Size>()
  for owner in owners {
    invariant every other: Owner {
      runs.has(other) == (owners.has(other) and not _rest.has(other))
    }

    runs[owner] = 0
  }

  Room { runs, spare: (limit - own_files) / files_per_run - owners.size, limit: proof_only(limit) }
}

// Returns false if there's no place for another run of this owner's command.
pub fn Room.enter(edit self, owner: Owner) -> Bool {
  // Whatever the others are doing, a command that isn't running can start.
  claim result == ((old @runs)[owner] == 0 or old @spare > 0)
  claim @runs[owner] == (old @runs)[owner] + Int(result)
  claim every other: Owner { other == owner or @runs.get(other) == (old @runs).get(other) }

  if @runs[owner] > 0 {
    if @spare == 0 { return false }
    @spare -= 1
  }

  @runs[owner] += 1
  true
}

pub fn Room.leave(edit self, owner: Owner) {
  claim @runs[owner] == (old @runs)[owner] - 1
  claim every other: Owner { other == owner or @runs.get(other) == (old @runs).get(other) }

  @runs[owner] -= 1
  if @runs[owner] > 0 { @spare += 1 }
}
