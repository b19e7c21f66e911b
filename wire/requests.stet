// What the host sends. A request is one action, and then the pages that the host wants
// back once the action is done. So a step and the reads that follow it can share a round trip.
import ./fields { Reader, Writer }
import ./frames { Frame, unnumbered }
import ../board/devices { Device }
import ../board/instructions { Register }
import ../board/machine { max_breakpoints }
import ../board/pages { Page, is_in_ram, page_size }

// These two limits set the size of the agent's buffers. Longer reads and writes are split up.
pub const max_wants = 32
pub const max_write_size = max_wants * page_size

// The longest action is a write, which has a tag, an address and a size before its bytes.
pub const max_request_size = 7 + max_write_size + 2 * max_wants

// A list that needs no heap. The places after `size` aren't used.
pub type Few<T: Plain, capacity> { items: [T; capacity], pub readonly size: Size = 0 }
  where size <= capacity

pub fn Few.list<T: Plain, capacity>(self) -> [T] { @items[..@size] }

pub fn Few.is_full<T: Plain, capacity>(self) -> Bool { @size == capacity }

pub fn Few.push<T: Plain, capacity>(edit self, take item: T) {
  require @size < capacity

  @items[@size] = item
  @size += 1
}

pub type Breakpoints = Few<u32, max_breakpoints>

pub fn no_breakpoints() -> Breakpoints { Few { items: [0; max_breakpoints] } }

// If the host already holds a page, it's only sent if the action changes it.
pub data Want { page: Page, is_held: Bool }

pub type Wants = Few<Want, max_wants>

pub fn no_wants() -> Wants { Few { items: [Want { page: 0, is_held: false }; max_wants] } }

const held_flag = 0x8000

pub data Write { address: Int, bytes: [u8] }
  where bytes.size <= max_write_size, is_in_ram(address, bytes.size)

// `fetch` does nothing, and is sent for its wants. `attach` asks for every register.
pub type Action =
  | fetch
  | attach
  | run(u32, Breakpoints)
  | write(Write)
  | set_register(Register, u32)
  | read_device(Device)
  | write_device(Device, u32)

pub data Request { number: u64, action: Action, wants: Wants }

// Whether a request runs. A host attaches by skipping a number. That shuts out any request that an
// earlier host left on its way, and means that a board that has been reset runs nothing more until
// a host attaches again.
pub fn is_next(number: u64, is_attach: Bool, last_number: u64) -> Bool {
  if number <= last_number { return false }
  ahead = number - last_number
  if is_attach { ahead <= 2 } else { ahead == 1 and last_number > 0 }
}

pub type RequestBuffer = Writer<max_request_size>

// The agent can't know which number an attach will have, so that's all that its message holds.
pub fn Request.frame_number(self) -> u64 {
  if @action is :attach { unnumbered } else { @number }
}

pub fn Request.encode(self, edit out: RequestBuffer) {
  out.clear()
  match @action {
    :fetch => out.put([0])
    :attach => return out.put_varint(@number)
    :run(limit, breakpoints) => {
      out.put([2])
      out.put_varint(limit)
      out.put([u8(breakpoints.size)])
      for address in breakpoints.list() { out.put(address.le_bytes()) }
    }
    :write(write) => {
      out.put([3])
      out.put(u32(write.address).le_bytes())
      out.put(u16(write.bytes.size).le_bytes())
      out.put(write.bytes)
    }
    :set_register(register, value) => {
      out.put([4, u8(Int(register))])
      out.put(value.le_bytes())
    }
    :read_device(device) => out.put([5, u8(Int(device))])
    :write_device(device, value) => {
      out.put([6, u8(Int(device))])
      out.put(value.le_bytes())
    }
  }

  for want in @wants.list() {
    out.put(u16(want.page + if want.is_held { held_flag } else { 0 }).le_bytes())
  }
}

// The whole request is checked here, so the agent never acts on part of a bad one. Only an attach,
// the next request or a copy of the last one can be read.
pub fn decode_request(frame: Frame, last_number: u64) -> Request? {
  if last_number.checked_add(1) is some(next) and frame.has_number(next) {
    return decode_numbered(next, frame.message)
  }

  if frame.has_number(unnumbered) { return decode_attach(frame.message) }
  if frame.has_number(last_number) { decode_numbered(last_number, frame.message) } else { none }
}

fn decode_attach(message: [u8]) -> Request? {
  var reader = Reader { rest: message }
  number = try reader.varint()
  if reader.rest.is_empty() { Request { number, action: :attach, wants: no_wants() } } else { none }
}

fn decode_numbered(number: u64, message: [u8]) -> Request? {
  var reader = Reader { rest: message }, wants = no_wants()
  action = try read_action(edit reader)
  if reader.rest.size % 2 != 0 or reader.rest.size / 2 > max_wants { return none }
  for i in 0..reader.rest.size / 2 {
    field = Int(reader.rest.load_le16(2 * i))
    wants.push(Want { page: try Page.of(field % held_flag), is_held: field >= held_flag })
  }

  Request { number, action, wants }
}

fn read_action(edit reader: Reader) -> Action? {
  match try reader.byte() {
    0 => :fetch
    2 => :run(try u32.of(try reader.varint()), try read_breakpoints(edit reader))
    3 => :write(try read_write(edit reader))
    4 => :set_register(try reader.one_of(Register.all), try reader.le32())
    5 => :read_device(try reader.one_of(Device.all))
    6 => :write_device(try reader.one_of(Device.all), try reader.le32())
    else => none
  }
}

fn read_breakpoints(edit reader: Reader) -> Breakpoints? {
  var breakpoints = no_breakpoints()
  count = try reader.byte()
  if count > max_breakpoints { return none }
  for _ in 0..count { breakpoints.push(try reader.le32()) }
  breakpoints
}

fn read_write(edit reader: Reader) -> Write? {
  address = try reader.le32()
  size = try reader.le16()
  if size > max_write_size or not is_in_ram(address, size) { return none }
  Write { address, bytes: try reader.bytes(size) }
}
