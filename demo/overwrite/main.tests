import slowlink { Options, Stop }

const lines: List<Text> = ["Instruction at 8: was 0, now 42", "Instruction at 20: was 42, now 0"]

test "the example finds the store that sets the variable, and the one that overwrites it" {
  expect main() == 0
  expect Console.print.calls.map(call => call.args.t) == lines
}

test "with guessing turned off, its two hits and its halt take three round trips" {
  var host = Host(Cable(Agent(program)), Options { lookahead: 0 })
  host.attach()
  start = host.traffic()
  print_changes(edit host)
  expect Console.print.calls.map(call => call.args.t) == lines
  expect host.traffic().since(start).round_trips == 3
  expect host.step() == Stop { reason: :halted, executed: 0 }
}
