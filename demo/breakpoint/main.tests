test "the example prints what README.md shows" {
  expect main() == 0
  expect Console.print.calls.map(call => call.args.t) == [
    "Stopped after 2 instructions, at count 1",
    "Stopped after 3 instructions, at count 2",
    "Stopped after 3 instructions, at count 3",
    "After a step, pc is 0",
    "That took 7 round trips",
  ]
}
