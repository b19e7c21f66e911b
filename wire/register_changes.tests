test "a value that's near one made from two registers is short, and reads back the same" (
  known: Registers,
  a: u8,
  b: u8,
) {
  var registers = known, out = Writer<256>()
  registers.values[a % 16] = each(Basis.all).value(known.values[a % 16], known.values[b % 16]) -% 3
  put_registers(edit out, known, registers)
  var reader = Reader(out.written())
  expect out.written().size <= 3 and read_registers(edit reader, known) == registers
}
