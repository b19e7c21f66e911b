// Compresses RAM's contents a word at a time, and learns as it goes what instructions and data look
// like. The host and the agent each have a Packer. The two stay alike as long as each unpacks what
// the other packs, once and in order. It doesn't use the heap.
import ./coder { Bit, Coder, Decoder, Encoder, certain }
import ./fields { from_zigzag, zigzag }
import ./requests { max_wants, max_write_size }
import ../board/instructions { decode, last_opcode, register_count }
import ../board/pages { page_size }

part proofs/packer

// It has to take a request's longest write, and all the pages that a report can have.
pub const max_packed_size = max(max_write_size, max_wants * page_size)

type Packing = Encoder<max_packed_size>

// The top 12 bits are the chance of a 1. The rest count the first few bits seen, which teach most.
type Guess = u16

const even: Guess = certain / 2 * 16
const learning_rates: [u16; 16] = [96, 64, 48, 40, 32, 28, 24, 20, 17, 15, 13, 11, 9, 7, 5, 3]

// A word's kind is its opcode, or this if it's taken as data.
const data_kind = 0
const kind_count = last_opcode + 1

// Each array of guesses is a binary tree, with a guess for each value of the bits before.
type NumberGuesses {
  low_bits: [Guess; 4] = [even; 4],
  sign: [Guess; 2] = [even; 2],
  width: [Guess; 16] = [even; 16],
  second_bit: [Guess; 16] = [even; 16],  // This is by width.
}

// An instruction's first register is guessed in one of several contexts. There's one for each
// register that the word before could name, one for an instruction that names none, and one for
// adding to sp.
const no_register_context = register_count
const stack_pointer_context = register_count + 1
const register_context_count = register_count + 2

// An instruction's number is guessed by what it's for.
type Use = unused | constant | high_half | increment | offset | jump | call | frame_size | local

// A frame's width is the number of bits in its size in words, up to this.
const max_frame_width = 7

// A number's context is its use's place in the list. But a local has one for each frame width, and
// those come after all the others.
const first_local_context = 8
const number_context_count = first_local_context + max_frame_width + 1

claim every use: Use { use is :local or Int(use) < first_local_context }

pub type Packer {
  // The word that came next, the last time that a word with this hash was seen.
  successors: [u32; 256] = [0; 256],
  is_successor: [Guess; 4] = [even; 4],
  kind: [[Guess; 32]; kind_count] = [[even; 32]; kind_count],
  second_register: [[Guess; 16]; kind_count] = [[even; 16]; kind_count],
  first_register: [[Guess; 16]; register_context_count] = [[even; 16]; register_context_count],
  number: [NumberGuesses; number_context_count] = [NumberGuesses {}; number_context_count],
  data_width: [[Guess; 32]; 3] = [[even; 32]; 3],

  // These are about the words just before.
  previous: u32 = 0,
  successor_hits: Int where 0 <= it < 4 = 0,
  previous_kind: Int where 0 <= it < kind_count = 0,
  frame_width: Int where 0 <= it <= max_frame_width = 0,
}

pub fn Packer.new() -> Packer { Packer {} }

// Whether this packer would unpack `packed` as `bytes`, and then be like `after`.
pub spec fn Packer.unpacks(self, packed: [u8], bytes: [u8], after: Packer) -> Bool {
  opaque

  if packed.size == bytes.size { return packed == bytes and @taught(packed) == after }
  reads_as(self, Decoder(packed), bytes, bytes.size.ceil_div(4), after)
}

// Packs the bytes where they are, and returns how many they now take. If packing wouldn't shorten
// them, they're left alone.
pub fn Packer.pack(edit self, edit bytes: [u8]) -> Size {
  require bytes.size <= max_packed_size
  claim result <= old bytes.size
  claim (old self).unpacks(bytes[..result], old bytes, self)

  if bytes.is_empty() { return 0 }
  var encoder = Packing()
  @encode(edit encoder, bytes)
  encoder.finish()
  code = encoder.written()
  if code.size >= bytes.size { return bytes.size }
  bytes[..code.size].copy_from(code)
  code.size
}

// `out` has to be as long as the bytes that were packed.
pub fn Packer.unpack(edit self, packed: [u8], edit out: [u8]) {
  claim every bytes: List<u8> {
    every after: Packer {
      if (old self).unpacks(packed, bytes, after) and bytes.size == out.size {
        out == bytes and self == after
      }
    }
  }

  if packed.size == out.size {
    // The other side learned from these as it tried to pack them.
    var encoder = Packing()
    @encode(edit encoder, packed)
    return out.copy_from(packed)
  }

  var decoder = Decoder(packed)
  for i in 0..out.size.ceil_div(4) {
    spec reading = read_words(old self, Decoder(packed), i)

    invariant reading.packer == self and reading.decoder == decoder
    invariant every at in 0..min(4 * i, out.size) {
      out[at] == read_words(old self, Decoder(packed), at / 4 + 1).word.le_bytes()[at % 4]
    }

    size = min(4, out.size - 4 * i)
    word = @code_word(edit decoder, 0, false)
    prove read_words(old self, Decoder(packed), i + 1) == Reading { word, packer: self, decoder }
    out[4 * i..4 * i + size].copy_from(word.le_bytes()[..size])
  }
}

fn Packer.encode(edit self, edit encoder: Packing, bytes: [u8]) {
  claim never panics
  claim terminates
  claim if bytes.is_empty() { self == old self }
  claim has_encoded(old self, old encoder, bytes, bytes.size.ceil_div(4), self, encoder)

  var is_in_code = false
  for i in 0..bytes.size.ceil_div(4) {
    invariant has_encoded(old self, old encoder, bytes, i, self, encoder)

    if 4 * i % page_size == 0 {
      is_in_code = looks_like_code(bytes[4 * i..].first_items(page_size))
    }

    @encode_word(edit encoder, nth_word(bytes, i), is_in_code)
  }
}

// Some data looks like an instruction by chance, but most of a page of data doesn't.
fn looks_like_code(page: [u8]) -> Bool {
  var opcodes = 0
  for at in 0..page.size by 4 { opcodes += Int(1 <= page[at] <= last_opcode) }
  8 * opcodes > page.size
}

// The last word is padded with zeros.
inline fn nth_word(bytes: [u8], i: Size) -> u32 {
  require 4 * i < bytes.size
  claim every at in 4 * i..min(4 * i + 4, bytes.size) { bytes[at] == result.le_bytes()[at % 4] }

  u32.wrap(bytes[4 * i..].first_items(4).load_le64_padded())
}

inline fn Packer.encode_word(edit self, edit encoder: Packing, word: u32, is_in_code: Bool) {
  claim every code: List<u8> {
    if encoder.decoder_of(code) is some(after) {
      (old encoder).decoder_of(code) is some(before)
        and read_word(old self, before) == Reading { word, packer: self, decoder: after }
    }
  } by {
    word_reads_back(
      old self,
      old encoder,
      word,
      is_in_code and 1 <= (word & 0xff) <= last_opcode,
      code,
    )
  }

  _ = @code_word(edit encoder, word, is_in_code and 1 <= (word & 0xff) <= last_opcode)
}

// These functions return what was coded. A decoder is given 0, so nothing that's derived from the
// given value may be used except as a bit to code.
fn Packer.code_word<C: Coder>(edit self, edit coder: C, given: u32, is_instruction: Bool) -> u32 {
  claim if C.is_encoder and (not is_instruction or 1 <= (given & 0xff) <= last_opcode) {
    result == given
  }

  claim never panics
  claim terminates

  slot = @slot()
  word = match @code_form(edit coder, given, is_instruction) {
    :successor => @successors[slot]
    :data => @code_data(edit coder, given)
    :instruction => @code_instruction(edit coder, given)
  }

  (@successors[slot], @previous) = (word, word)
  word
}

fn Packer.slot(self) -> u32 { ((@previous ^ @previous >> 13) *% 0x9e37_79b1) >> 24 }

type Form = successor | data | instruction

inline fn Packer.code_form<C: Coder>(
  edit self,
  edit coder: C,
  given: u32,
  is_instruction: Bool,
) -> Form {
  is_successor = given == @successors[@slot()]
  hit = code_bit(edit coder, edit @is_successor[@successor_hits], Int(is_successor))
  @successor_hits = @successor_hits % 2 * 2 + hit
  if hit == 1 { return :successor }
  given_kind = if is_instruction { given & 0xff } else { data_kind }
  kind = code_tree(edit coder, edit @kind[@previous_kind], given_kind)

  // Only a code that no Packer wrote has a kind beyond the last opcode.
  @previous_kind = if kind < kind_count { kind } else { data_kind }
  if @previous_kind == data_kind { :data } else { :instruction }
}

inline fn Packer.code_data<C: Coder>(edit self, edit coder: C, given: u32) -> u32 {
  claim if C.is_encoder { result == given }

  context = Int(@previous != 0) + Int(zigzag(@previous) > 0xffff)
  code = zigzag(given)
  highest = code_tree(edit coder, edit @data_width[context], u32((code >> 1).bit_width()))
  rest = code_evenly(edit coder, code, max(highest, 1))
  from_zigzag(if highest == 0 { rest } else { u32(1) << highest | rest })
}

// The opcode has just been coded, as the word's kind.
inline fn Packer.code_instruction<C: Coder>(edit self, edit coder: C, given: u32) -> u32 {
  claim if C.is_encoder and old @previous_kind == given & 0xff { result == given }

  second = code_tree(edit coder, edit @second_register[@previous_kind], given >> 12)
  known = u32(@previous_kind) | u32(second) << 12
  use = use_of_number(known)

  // An instruction often works on the same register as the one before it.
  register_context = match decode(known) {
    some(:halt | :jump(_) | :call(_) | :leave) => no_register_context
    some(:add_number(_, :sp, _)) => stack_pointer_context
    else => Int(@previous >> 8 & 15)
  }

  first = code_tree(edit coder, edit @first_register[register_context], given >> 8)

  // A local's offset is guessed by the size of the last frame that was made.
  number_context = if use is :local { first_local_context + @frame_width } else { Int(use) }
  edit guesses = @number[number_context]
  number = code_number(edit coder, edit guesses, u16(given >> 16))
  if use is :frame_size {
    @frame_width = min((~number >> 2).bit_width(), max_frame_width)
  }

  known | u32(first) << 8 | u32(number) << 16
}

fn use_of_number(word: u32) -> Use {
  match decode(word) else return :unused {
    :set(_, _) => :constant
    :set_high(_, _) => :high_half
    :add_number(_, base, _) => if base is :sp { :frame_size } else { :increment }
    :load(_, base, _)
      | :store(_, base, _)
      | :load_byte(_, base, _)
      | :store_byte(_, base, _) => if base is :fp | :sp { :local } else { :offset }
    :jump(_) | :jump_if_equal(_, _, _) | :jump_if_less(_, _, _) => :jump
    :call(_) => :call
    :halt | :add(_, _) | :subtract(_, _) | :multiply(_, _) | :push(_) | :pop(_) | :leave => :unused
  }
}

// The two lowest bits go by themselves, since offsets are mostly multiples of four.
inline fn code_number<C: Coder>(edit coder: C, edit guesses: NumberGuesses, given: u16) -> u16 {
  claim if C.is_encoder { result == given }

  low_bits = code_tree(edit coder, edit guesses.low_bits, given)
  flip = u16(0) -% u16(code_tree(edit coder, edit guesses.sign, given >> 15))
  given_size = (given ^ flip) >> 2
  width = code_tree(edit coder, edit guesses.width, u32(given_size.bit_width()))
  var size = u32(width)
  if width >= 2 {
    second = code_bit(edit coder, edit guesses.second_bit[width], given_size >> (width - 2) & 1)
    size = u32(2 + second) << (width - 2) | code_evenly(edit coder, given_size, width - 2)
  }

  (u16.wrap(size) ^ flip) <<% 2 | u16(low_bits)
}

// Codes the given value's remainder by n, which is a power of two.
inline fn code_tree<C: Coder, n>(edit coder: C, edit guesses: [Guess; n], given: u32) -> Int {
  claim if C.is_encoder { result == given % n }
  claim every code: List<u8> {
    if coder.decoder_of(code) is some(after) {
      (old coder).decoder_of(code) is some(before)
        and read_tree(before, old guesses, (n - 1).bit_width()) == (result, guesses, after)
    }
  }

  depth = (n - 1).bit_width()
  var node = 1
  for place in reverse 0..depth {
    invariant if C.is_encoder { node == ((n + given % n) >> place) % n }
    invariant every code: List<u8> {
      if coder.decoder_of(code) is some(now) {
        (old coder).decoder_of(code) is some(before)
          and read_tree(before, old guesses, depth - place) == (node, guesses, now)
      }
    }

    node = 2 * node + code_bit(edit coder, edit guesses[node], given >> place & 1)
    node %= n  // After the last bit, this drops the root's 1.
  }

  node
}

// Codes the given value's lowest bits, with no guess.
inline fn code_evenly<C: Coder>(edit coder: C, given: u32, width: Int) -> u32 {
  require 0 <= width < 32
  claim if C.is_encoder { result == given & ((u32(1) << width) - 1) }
  claim every code: List<u8> {
    if coder.decoder_of(code) is some(after) {
      (old coder).decoder_of(code) is some(before) and read_evenly(before, width) == (result, after)
    }
  }

  var value: u32 = 0
  for place in 0..width {
    invariant every code: List<u8> {
      if coder.decoder_of(code) is some(now) {
        (old coder).decoder_of(code) is some(before) and read_evenly(before, place) == (value, now)
      }
    }

    value |= u32(coder.code(given >> place & 1, certain / 2)) << place
  }

  value
}

inline fn code_bit<C: Coder>(edit coder: C, edit guess: Guess, given: Bit) -> Bit {
  claim if C.is_encoder { result == given }
  claim every code: List<u8> {
    if coder.decoder_of(code) is some(after) {
      (old coder).decoder_of(code) is some(before)
        and read_bit(before, old guess) == (result, guess, after)
    }
  }

  bit = coder.code(given, guess / 16)
  guess = learned(guess, bit)
  bit
}

// The chance is rounded toward the bit, so that it can come as near to certain as it fits.
inline fn learned(guess: Guess, bit: Bit) -> Guess {
  (chance, seen) = (Int(guess / 16), Int(guess % 16))
  gap = 1 + bit * (certain - 2) - chance
  step = (gap * learning_rates[seen] + 255 * bit) >> 8
  u16((chance + step) * 16 + min(seen + 1, 15))
}
