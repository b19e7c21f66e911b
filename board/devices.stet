// The board's devices. Each has one 32-bit register, and they lie directly above RAM, where a
// debugger that reads past the top of the stack would hit them.
import ./pages { is_in_ram, ram_size }
import ./ram { Ram }

// Reading `sample` uses up the sensor's next sample, and writing it says which comes next. The
// samples count up, so each one also says how many were taken before it.
//
// Writing an address to `capture` has the sensor store its next 16 samples there, without the
// processor's help. Reading it gives the last such address.
pub table Device | address: Int {
  sample         | ram_size
  capture        | ram_size + 4
  leds           | ram_size + 8
}

const samples_per_capture = 16

pub const capture_size = 4 * samples_per_capture

pub fn Device.at(address: Int) -> Device? {
  for device in Device.all {
    if device.address == address { return device }
  }

  none
}

pub data Devices { next_sample: u32 = 0, capture_address: u32 = 0, leds: u32 = 0 }

pub fn Devices.read(edit self, device: Device) -> u32 {
  match device {
    :sample => @take_sample()
    :capture => @capture_address
    :leds => @leds
  }
}

// Returns false, and changes nothing, if a capture wouldn't fit in RAM.
pub fn Devices.write(edit self, device: Device, value: u32, edit ram: Ram) -> Bool {
  claim ram.accounts_for(old ram)
  claim ram.differs_only_in(old ram, value, if device is :capture { capture_size } else { 0 })

  match device {
    :sample => @next_sample = value
    :capture => {
      if not is_in_ram(value, capture_size) { return false }
      @capture_address = value
      for i in 0..samples_per_capture { ram.store_word(value + 4 * i, @take_sample()) }
    }
    :leds => @leds = value
  }

  true
}

fn Devices.take_sample(edit self) -> u32 { replace(edit @next_sample, @next_sample +% 1) }
