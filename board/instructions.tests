test "an instruction decodes to itself" (instruction: Instruction) {
  expect decode(encode(instruction)) == instruction
}

expect assemble([:load(:r1, :fp, -4), :halt]) == [8, 0xd1, 0xfc, 0xff, 1, 0, 0, 0]
expect decode(0) is none and decode(19) is none
expect decode(last_opcode) is not none and decode(last_opcode + 1) is none
