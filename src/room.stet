// Shares out the runner's open files among its checks. Each check has a place of its own, so those
// that hang and pile up can only use the spare ones, and never keep another from starting. Each
// `notify` counts as one more check. There have to be spare places for the `overlaps`, which are
// the further turns that the plan lets be under way at the same time.

// A running check has a pipe for its errors, and three more for watching its processes.
const files_per_run = 4

// These are kept for saves, the log, and the checks that are being launched.
const own_files = 64

fn files_needed(runs: i128) -> i128 { own_files + runs * files_per_run }

pub data TooFewFiles { checks: Size, overlaps: i128, limit: Int }

pub TooFewFiles is Shown {
  fn text(self) -> LogLine {
    files = files_needed(@checks + @overlaps)
    reason: LogLine = if @overlaps > 0 { " as their turns can overlap" } else { "" }
    "{@checks} checks need {files} open files{reason}, but the limit is {@limit} (ulimit -Hn)"
  }
}

// `runs` has the number of running copies of each check.
pub type Room { pub readonly runs: List<Size>, pub readonly spare: Int, limit: ProofOnly<Int> }
  claim @spare >= 0

  // The places fit the limit on open files, and none is ever lost.
  claim 0 <= @limit - 64 - 4 * (@runs.sum(count => max(count, 1)) + @spare) < 4

pub fn Room.new(checks: Size, overlaps: i128, limit: Int) -> Room {
  require overlaps >= 0
  claim fails == (limit < 64 + 4 * (checks + overlaps))
  claim if succeeds {
    result.runs == List.filled(checks, 0) and result.spare >= overlaps and result.limit == limit
  }

  if limit < files_needed(checks + overlaps) { fail TooFewFiles { checks, overlaps, limit } }
  Room {
    runs: List.filled(checks, 0),
    spare: (limit - own_files) / files_per_run - checks,
    limit: proof_only(limit),
  }
}

// Returns false if there's no place for another run of this check.
pub fn Room.enter(edit self, check: Size) -> Bool {
  // Whatever the others are doing, a check that isn't running can start.
  claim result == ((old @runs)[check] == 0 or old @spare > 0)
  claim @runs[check] == (old @runs)[check] + Int(result)
  claim every other in 0..@runs.size { other == check or @runs[other] == (old @runs)[other] }

  if @runs[check] > 0 {
    if @spare == 0 { return false }
    @spare -= 1
  }

  @runs[check] += 1
  true
}

pub fn Room.leave(edit self, check: Size) {
  claim @runs[check] == (old @runs)[check] - 1
  claim every other in 0..@runs.size { other == check or @runs[other] == (old @runs)[other] }

  @runs[check] -= 1
  if @runs[check] > 0 { @spare += 1 }
}
