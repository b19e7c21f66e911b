test "each read uses up a sample" {
  var devices = Devices {}
  expect devices.read(:sample) == 0
  expect devices.read(:sample) == 1
  expect devices.read(:leds) == 0
  expect devices.read(:sample) == 2
}

test "a capture writes RAM, and marks the pages" {
  var devices = Devices { next_sample: 100 }, ram = Ram.new([])
  expect devices.write(:capture, 96, edit ram)
  expect ram.bytes.le32(96) == 100 and ram.bytes.le32(156) == 115 and ram.bytes.le32(160) == 0
  expect ram.changed.groups[0] == 0b110
  expect devices == Devices { next_sample: 116, capture_address: 96 }
}

test "a capture that would leave RAM does nothing" {
  var devices = Devices {}, ram = Ram.new([])
  expect not devices.write(:capture, each(u32(ram_size - 63), u32.max_value()), edit ram)
  expect devices == Devices {} and not ram.changed.has(16383)
}

test Device.at {
  ram_size      => :sample
  ram_size + 8  => :leds
  ram_size + 1  => none
  ram_size + 12 => none
  0             => none
}
