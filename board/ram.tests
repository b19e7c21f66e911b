import ./pages { page_count }

fn Ram.take_page_list(edit self) -> List<Int> {
  changed = @take_changes()
  List.filled_by(page_count, page => page).filter(page => changed.has(page))
}

test "an image is loaded at 0, and isn't a change" {
  var ram = Ram.new([7, 8])
  expect ram.bytes[..3] == [7, 8, 0]
  expect ram.take_page_list() == []
}

test "a word that crosses pages marks both" {
  var ram = Ram.new([])
  ram.store_word(4094, 0x0403_0201)
  expect ram.bytes[4094..4098] == [1, 2, 3, 4]
  expect ram.take_page_list() == [63, 64]
}

test "a change is reported once" {
  var ram = Ram.new([])
  ram.store_byte(ram_size - 1, 9)
  expect ram.take_page_list() == [page_count - 1]
  expect ram.take_page_list() == []
}

test "a write marks exactly the pages that it touches" (address: u16, size: u8) {
  var ram = Ram.new([])
  ram.store(address, List.filled(size, u8(1)))
  var touched = List.filled_by(size, offset => (address + offset) / 64)
  touched.dedup()
  expect ram.take_page_list() == touched
}
