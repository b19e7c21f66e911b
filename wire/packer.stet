// Compresses RAM's contents a word at a time, and learns as it goes what instructions and data look
// like. The host and the agent each have a Packer. The two stay alike as long as each unpacks what
// the other packs, once and in order. It doesn't use the heap.
import ./coder { Bit, Coder, Decoder, Encoder, certain }
import ./fields { from_zigzag, zigzag }
import ../board/instructions { decode, last_opcode }
import ../board/pages { page_size }

pub const max_packed_size = 32 * page_size

// The top 12 bits are the chance of a 1. The rest count the first few bits seen, which teach most.
type Guess = u16

const even: Guess = certain / 2 * 16
const learning_rates: [u16; 16] = [96, 64, 48, 40, 32, 28, 24, 20, 17, 15, 13, 11, 9, 7, 5, 3]

// A word's kind is its opcode, or this if it's taken as data.
const data_kind = 0
const kind_count = last_opcode + 1

// Each array of guesses is a binary tree, with a guess for each value of the bits before.
type NumberGuesses {
  low_bits: [Guess; 4] = [even; 4],
  sign: [Guess; 2] = [even; 2],
  width: [Guess; 16] = [even; 16],
  second_bit: [Guess; 16] = [even; 16],  // This is by width.
}

// An instruction's number is guessed by what it's for.
type Use = unused | constant | high_half | increment | offset | jump | call | frame_size | local

pub type Packer {
  // The word that came next, the last time that a word with this hash was seen.
  successors: [u32; 256] = [0; 256],
  is_successor: [Guess; 4] = [even; 4],
  kind: [[Guess; 32]; kind_count] = [[even; 32]; kind_count],
  second_register: [[Guess; 16]; kind_count] = [[even; 16]; kind_count],
  first_register: [[Guess; 16]; 18] = [[even; 16]; 18],
  number: [NumberGuesses; 16] = [NumberGuesses {}; 16],
  data_width: [[Guess; 32]; 3] = [[even; 32]; 3],

  // These are about the words just before.
  previous: u32 = 0,
  successor_hits: Int where 0 <= it < 4 = 0,
  previous_kind: Int where 0 <= it < kind_count = 0,
  frame_width: Int where 0 <= it < 8 = 0,
}

pub fn Packer.new() -> Packer { Packer {} }

// Packs the bytes where they are, and returns how many they now take. If packing wouldn't shorten
// them, they're left alone.
pub fn Packer.pack(edit self, edit bytes: [u8]) -> Size {
  require bytes.size <= max_packed_size
  claim result <= old bytes.size

  if bytes.is_empty() { return 0 }
  var encoder = Encoder<max_packed_size>()
  @encode(edit encoder, bytes)
  encoder.finish()
  code = encoder.written()
  if code.size >= bytes.size { return bytes.size }
  bytes[..code.size].copy_from(code)
  code.size
}

// `out` has to be as long as the bytes that were packed.
pub fn Packer.unpack(edit self, packed: [u8], edit out: [u8]) {
  if packed.size == out.size {
    // The other side learned from these as it tried to pack them.
    var encoder = Encoder<max_packed_size>()
    @encode(edit encoder, packed)
    return out.copy_from(packed)
  }

  var decoder = Decoder(packed)
  for at in 0..out.size by 4 {
    size = min(4, out.size - at)
    out[at..at + size].copy_from(@code_word(edit decoder, 0, false).le_bytes()[..size])
  }
}

fn Packer.encode(edit self, edit encoder: Encoder<max_packed_size>, bytes: [u8]) {
  for start in 0..bytes.size by page_size {
    // Some data looks like an instruction by chance, but most of a page of data doesn't.
    page = bytes[start..].first_items(page_size)
    var opcodes = 0
    for at in 0..page.size by 4 { opcodes += Int(1 <= page[at] <= last_opcode) }
    for at in 0..page.size by 4 {
      word = u32.wrap(page[at..].first_items(4).load_le64_padded())
      is_instruction = 8 * opcodes > page.size and 1 <= page[at] <= last_opcode
      _ = @code_word(edit encoder, word, is_instruction)
    }
  }
}

// These functions return what was coded. A decoder is given 0, so nothing that's derived from the
// given value may be used except as a bit to code.
fn Packer.code_word<C: Coder>(edit self, edit coder: C, given: u32, is_instruction: Bool) -> u32 {
  slot = ((@previous ^ @previous >> 13) *% 0x9e37_79b1) >> 24
  var word = @successors[slot]
  hit = code_bit(edit coder, edit @is_successor[@successor_hits], Int(given == word))
  @successor_hits = @successor_hits % 2 * 2 + hit
  if hit == 0 {
    given_kind = if is_instruction { given & 0xff } else { data_kind }
    kind = code_tree(edit coder, edit @kind[@previous_kind], given_kind)

    // Only a code that no Packer wrote has a kind beyond the last opcode.
    @previous_kind = if kind < kind_count { kind } else { data_kind }
    word = if @previous_kind == data_kind {
      @code_data(edit coder, given)
    } else {
      @code_instruction(edit coder, given)
    }
  }

  (@successors[slot], @previous) = (word, word)
  word
}

inline fn Packer.code_data<C: Coder>(edit self, edit coder: C, given: u32) -> u32 {
  context = Int(@previous != 0) + Int(zigzag(@previous) > 0xffff)
  code = zigzag(given)
  highest = code_tree(edit coder, edit @data_width[context], u32((code >> 1).bit_width()))
  rest = code_evenly(edit coder, code, max(highest, 1))
  from_zigzag(if highest == 0 { rest } else { u32(1) << highest | rest })
}

// The opcode has just been coded, as the word's kind.
inline fn Packer.code_instruction<C: Coder>(edit self, edit coder: C, given: u32) -> u32 {
  second = code_tree(edit coder, edit @second_register[@previous_kind], given >> 12)
  known = u32(@previous_kind) | u32(second) << 12
  use = use_of_number(known)

  // An instruction often works on the same register as the one before it.
  context = match decode(known) {
    some(:halt | :jump(_) | :call(_) | :leave) => 16
    some(:add_number(_, :sp, _)) => 17
    else => Int(@previous >> 8 & 15)
  }

  first = code_tree(edit coder, edit @first_register[context], given >> 8)

  // A local's offset is guessed by the size of the last frame that was made.
  edit guesses = @number[Int(use) + if use is :local { @frame_width } else { 0 }]
  number = code_number(edit coder, edit guesses, u16(given >> 16))
  if use is :frame_size { @frame_width = min((~number >> 2).bit_width(), 7) }
  known | u32(first) << 8 | u32(number) << 16
}

fn use_of_number(word: u32) -> Use {
  match decode(word) else return :unused {
    :set(_, _) => :constant
    :set_high(_, _) => :high_half
    :add_number(_, base, _) => if base is :sp { :frame_size } else { :increment }
    :load(_, base, _)
      | :store(_, base, _)
      | :load_byte(_, base, _)
      | :store_byte(_, base, _) => if base is :fp | :sp { :local } else { :offset }
    :jump(_) | :jump_if_equal(_, _, _) | :jump_if_less(_, _, _) => :jump
    :call(_) => :call
    :halt | :add(_, _) | :subtract(_, _) | :multiply(_, _) | :push(_) | :pop(_) | :leave => :unused
  }
}

// The two lowest bits go by themselves, since offsets are mostly multiples of four.
inline fn code_number<C: Coder>(edit coder: C, edit guesses: NumberGuesses, given: u16) -> u16 {
  low_bits = code_tree(edit coder, edit guesses.low_bits, given)
  flip = u16(0) -% u16(code_tree(edit coder, edit guesses.sign, given >> 15))
  given_size = (given ^ flip) >> 2
  width = code_tree(edit coder, edit guesses.width, u32(given_size.bit_width()))
  var size = u32(width)
  if width >= 2 {
    second = code_bit(edit coder, edit guesses.second_bit[width], given_size >> (width - 2) & 1)
    size = u32(2 + second) << (width - 2) | code_evenly(edit coder, given_size, width - 2)
  }

  (u16.wrap(size) ^ flip) <<% 2 | u16(low_bits)
}

// Codes the given value's remainder by n, which is a power of two.
inline fn code_tree<C: Coder, n>(edit coder: C, edit guesses: [Guess; n], given: u32) -> Int {
  var node = 1
  for place in reverse 0..(n - 1).bit_width() {
    node = 2 * node + code_bit(edit coder, edit guesses[node], given >> place & 1)
    node %= n  // After the last bit, this drops the root's 1.
  }

  node
}

// Codes the given value's lowest bits, with no guess.
inline fn code_evenly<C: Coder>(edit coder: C, given: u32, width: Int) -> u32 {
  require 0 <= width < 32

  var value: u32 = 0
  for place in 0..width {
    value |= u32(coder.code(given >> place & 1, certain / 2)) << place
  }

  value
}

// The chance is rounded toward the bit, so that it can come as near to certain as it fits.
inline fn code_bit<C: Coder>(edit coder: C, edit guess: Guess, given: Bit) -> Bit {
  (chance, seen) = (Int(guess / 16), Int(guess % 16))
  bit = coder.code(given, chance)
  gap = 1 + bit * (certain - 2) - chance
  step = (gap * learning_rates[seen] + 255 * bit) >> 8
  guess = u16((chance + step) * 16 + min(seen + 1, 15))
  bit
}
