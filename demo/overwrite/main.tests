test "the example finds the store that sets the variable, and the one that overwrites it" {
  expect main() == 0
  expect Console.print.calls.map(call => call.args.t)
    == ["The instruction at 8 made it 42", "The instruction at 20 made it 0"]
}
