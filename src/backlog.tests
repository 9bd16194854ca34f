import logging

// Plays the reader, and returns all that it gets.
fn read_all() -> List<Text> {
  var lines = List<Text>()
  while Backlog.first() is some(line) {
    lines.push(line)
    Backlog.remove_first()
  }

  lines
}

test "a line is laid out as in the usual log" with Backlog = Lines.new(100) {
  errors = "no route\nerror: forged"
  with Log = QueuedLog {} { logging.warn("failed", [("stderr", "{errors}")]) }
  expect read_all() == [`warn: failed stderr="no route\x0aerror: forged"` + "\n"]
}

test "a full backlog keeps its oldest lines, and counts the rest where they're missing"
    with Backlog = Lines.new(8) {
  for _ in 0..2 {
    for line in ["one\n", "two\n", "three\n"] { Backlog.add(line) }
    Backlog.remove_first()
    Backlog.add("4\n")
    expect read_all() == ["two\n", "warn: lines dropped while the log wasn't read count=2\n"]
  }
}
