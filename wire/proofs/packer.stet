// The proof that unpacking undoes packing. It calls the real model on both sides, and restates only
// the loops, so a change to the guesses needs no change here.
part of packer

spec fn read_evenly(decoder: Decoder, width: Int) -> (u32, Decoder) {
  require width < 32

  if width <= 0 { return (0, decoder) }
  (value, rest) = read_evenly(decoder, width - 1)
  (bit, after) = rest.read(certain / 2)
  (value | u32(bit) <<% (width - 1), after)
}

spec fn read_bit(decoder: Decoder, guess: Guess) -> (Bit, Guess, Decoder) {
  opaque

  (bit, after) = decoder.read(guess / 16)
  (bit, learned(guess, bit), after)
}

spec fn read_tree<n>(
  decoder: Decoder,
  guesses: [Guess; n],
  depth: Int,
) -> (Int, [Guess; n], Decoder) {
  require n > 1
  claim 0 <= result.0 < n

  if depth <= 0 { return (1, guesses, decoder) }
  (node, known, rest) = read_tree(decoder, guesses, depth - 1)
  (bit, guess, after) = read_bit(rest, known[node])
  var taught = known
  taught[node] = guess
  ((2 * node + bit) % n, taught, after)
}

// Each part of the model has a lemma. It says that a decoder, which isn't given the word, gets the
// encoder's result and learns the same from it.
inline spec fn coded_form<C: Coder + Copy>(
  packer: Packer,
  coder: C,
  given: u32,
  is_instruction: Bool,
) -> (Form, Packer, C) {
  var model = packer, next = coder
  form = model.code_form(edit next, given, is_instruction)
  (form, model, next)
}

proof fn form_reads_back(
  model: Packer,
  encoder: Packing,
  given: u32,
  is_instruction: Bool,
  code: List<u8>,
) {
  sent = coded_form(model, encoder, given, is_instruction)
  claim if sent.2.decoder_of(code) is some(after) {
    encoder.decoder_of(code) is some(before)
      and coded_form(model, before, 0, false) == (sent.0, sent.1, after)
  }

  unfold Packer.code_form
}

inline spec fn coded_data<C: Coder + Copy>(
  packer: Packer,
  coder: C,
  given: u32,
) -> (u32, Packer, C) {
  var model = packer, next = coder
  word = model.code_data(edit next, given)
  (word, model, next)
}

proof fn data_reads_back(model: Packer, encoder: Packing, given: u32, code: List<u8>) {
  sent = coded_data(model, encoder, given)
  claim if sent.2.decoder_of(code) is some(after) {
    encoder.decoder_of(code) is some(before)
      and coded_data(model, before, 0) == (sent.0, sent.1, after)
  }

  unfold Packer.code_data
}

inline spec fn coded_instruction<C: Coder + Copy>(
  packer: Packer,
  coder: C,
  given: u32,
) -> (u32, Packer, C) {
  var model = packer, next = coder
  word = model.code_instruction(edit next, given)
  (word, model, next)
}

proof fn instruction_reads_back(model: Packer, encoder: Packing, given: u32, code: List<u8>) {
  sent = coded_instruction(model, encoder, given)
  claim if sent.2.decoder_of(code) is some(after) {
    encoder.decoder_of(code) is some(before)
      and coded_instruction(model, before, 0) == (sent.0, sent.1, after)
  }

  unfold Packer.code_instruction
  unfold code_number
}

inline spec fn coded_word<C: Coder + Copy>(
  packer: Packer,
  coder: C,
  given: u32,
  is_instruction: Bool,
) -> (u32, Packer, C) {
  var model = packer, next = coder
  word = model.code_word(edit next, given, is_instruction)
  (word, model, next)
}

proof fn word_reads_back(
  packer: Packer,
  encoder: Packing,
  word: u32,
  is_instruction: Bool,
  code: List<u8>,
) {
  sent = coded_word(packer, encoder, word, is_instruction)
  claim if sent.2.decoder_of(code) is some(after) {
    encoder.decoder_of(code) is some(before)
      and coded_word(packer, before, 0, false) == (sent.0, sent.1, after)
  }

  unfold Packer.code_word
  (form, model, coder) = coded_form(packer, encoder, word, is_instruction)
  form_reads_back(packer, encoder, word, is_instruction, code)
  data_reads_back(model, coder, word, code)
  instruction_reads_back(model, coder, word, code)
}

spec data Reading { word: u32, packer: Packer, decoder: Decoder }

spec fn read_word(packer: Packer, decoder: Decoder) -> Reading {
  opaque

  (word, model, rest) = coded_word(packer, decoder, 0, false)
  Reading { word, packer: model, decoder: rest }
}

spec fn read_words(packer: Packer, decoder: Decoder, count: Int) -> Reading {
  if count <= 0 { return Reading { word: 0, packer, decoder } }
  earlier = read_words(packer, decoder, count - 1)
  read_word(earlier.packer, earlier.decoder)
}

// Whether the first `count` words that are read are those of `bytes`, and lead to `after`.
spec fn reads_as(packer: Packer, decoder: Decoder, bytes: [u8], count: Int, after: Packer) -> Bool {
  read_words(packer, decoder, count).packer == after and every i in 0..count {
    4 * i < bytes.size and read_words(packer, decoder, i + 1).word == nth_word(bytes, i)
  }
}

// Whether any code that the encoder goes on to finish will read as these first `count` words.
spec fn has_encoded(
  packer: Packer,
  start: Packing,
  bytes: [u8],
  count: Int,
  after: Packer,
  end: Packing,
) -> Bool {
  every code: List<u8> {
    if end.decoder_of(code) is some(last) {
      start.decoder_of(code) is some(first)
        and reads_as(packer, first, bytes, count, after)
        and read_words(packer, first, count).decoder == last
    }
  }
}

spec fn Packer.taught(self, bytes: [u8]) -> Packer {
  var model = self, encoder = Packing()
  model.encode(edit encoder, bytes)
  model
}
