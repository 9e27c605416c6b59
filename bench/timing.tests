import system { FakeEnv, FakeLog, FakeStdout }

fn printed(report: Report) -> Text {
  var stdout = FakeStdout.new()
  with Console = edit stdout { report.print("a move", 2000, 5ms) }
  stdout.out.utf8_lossy()
}

test printed {
  Report { label_width: 8, unit: :ns }                    => "a move   2500.0 ns\n"
  Report { label_width: 6, unit: :us }                    => "a move 2.50 us\n"
  Report { label_width: 6, unit: :ns, shows_count: true } => "a move 2500.0 ns, 2,000 times\n"
}

// Returns the capacity that was read, and the lines that went to standard error.
fn read_from(command_line: Text, lowest: Int) -> (Capacity?, List<Text>) {
  var log = FakeLog.new()
  env = FakeEnv { arguments: command_line.words().map(word => "{word}") }
  capacity = with Env = env, Log = edit log { read_capacity(lowest) }
  (capacity, log.lines)
}

test "a capacity is one number, from the lowest to 2^32" {
  lowest = each(0, 1)
  expect read_from("{lowest}", lowest) == (lowest, [])
  expect read_from("4294967296", lowest) == (4_294_967_296, [])
  expect read_from(each("{lowest - 1}", "4294967297", "", "a", "5 5"), lowest)
    == (none, ["give a capacity from {lowest} to 2^32"])
}
