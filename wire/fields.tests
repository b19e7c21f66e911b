// Makes a message from its bits in the order that they're sent, ignoring spaces.
pub fn message_of(bits: Str) -> List<u8> {
  var out = Writer<1000>()
  for digit in bits.bytes {
    if digit != ' ' { out.put_flag(digit == '1') }
  }

  copy out.written()
}

test "fields read back the same" (count: Count, number: u32, page: Page, likely: Page, last: u64) {
  var out = Writer<64>()
  out.put_count(count)
  out.put_bytes("ab")
  out.put_number(number)
  out.put_page(page, likely)
  out.put_last_number(last)

  var reader = Reader(out.written())
  expect reader.count() == count
  expect reader.bytes(2) == "ab".bytes
  expect reader.number() == number
  expect reader.page(likely) == page
  expect reader.last_number() == last
}

test "zigzag can be undone" (value: u32) { expect from_zigzag(zigzag(value)) == value }

expect zigzag(1) == 2 and zigzag(u32.max_value()) == 1
