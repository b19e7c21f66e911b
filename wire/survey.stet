// A survey tells a host that has just attached which pages it needn't fetch: those that are blank,
// and those that it remembers from before, if they haven't changed.
//
// It goes with the first request after an attach, and describes RAM before that request's action.
// It isn't part of the attach, whose report could be a late one from before the board was reset.
import sha256 { Sha256 }
import ./few { Few }
import ./fields {
  Reader, Writer, has_stretches, next_count, next_stretch, nth_stretch, spells_stretches,
}
import ../board/pages {
  Page, PageSet, Stretch, covers, is_blank, page_count, page_size, stretch_after,
}
import ../board/ram { Ram }

const max_stretches = 32
const digest_size = 32

pub const max_stretches_size = 4 + 8 * max_stretches
pub const max_survey_size = max_stretches_size + 2 + digest_size

pub type Stretches = Few<Stretch, max_stretches>
pub type Digest = [u8; digest_size]

// There's no digest if the host remembers nothing.
pub data Survey { blank: Stretches, digest: Digest? } where are_in_order(blank.list())

// Whether the pages that it calls blank are all zeros.
pub spec fn Survey.has_true_blanks(self, ram: [u8]) -> Bool {
  every address in 0..ram.size {
    if covers(@blank.list(), address / page_size) { ram[address] == 0 }
  }
}

pub spec fn Survey.is_like(self, other: Survey) -> Bool {
  @blank.list() == other.blank.list() and @digest == other.digest
}

pub fn Survey.new(ram: Ram, remembered: Stretches) -> Survey {
  claim result.has_true_blanks(ram.bytes) and result.digest == ram_digest(ram, remembered)

  var blank = PageSet {}
  for page in 0..page_count {
    invariant every address in 0..ram.bytes.size {
      if blank.has(address / page_size) { ram.bytes[address] == 0 }
    }

    if is_blank(ram.bytes.chunk(page, page_size)) { blank.add(page) }
  }

  Survey { blank: longest_stretches(blank), digest: ram_digest(ram, remembered) }
}

pub fn ram_digest(ram: Ram, stretches: Stretches) -> Digest? {
  claim never panics
  claim terminates

  digest_of(
    stretches,
    (edit hash, page) => hash_page(edit hash, page, ram.bytes.chunk(page, page_size)),
  )
}

// `add` has to pass each page's bytes to `hash_page`.
pub fn digest_of(stretches: Stretches, add: fn(edit Sha256, Page)) -> Digest? {
  if stretches.size == 0 { return none }
  var hash = Sha256()
  for stretch in stretches.list() {
    for page in stretch.first..stretch.end { add(edit hash, page) }
  }

  hash.digest()
}

// Blank pages can be skipped, since the others are hashed with their numbers.
pub inline fn hash_page(edit hash: Sha256, page: Page, bytes: [u8]) {
  require bytes.size == page_size

  if is_blank(bytes) { return }
  hash.add(u16(page).le_bytes())
  hash.add(bytes)
}

pub fn no_stretches() -> Stretches { Stretches(Stretch { first: 0, end: 1 }) }

pub fn are_in_order(stretches: [Stretch]) -> Bool {
  every i in 1..stretches.size { stretches[i - 1].end < stretches[i].first }
}

// As much of a set as fits in a survey.
pub fn longest_stretches(set: PageSet) -> Stretches {
  claim are_in_order(result.list())
  claim every page: Page {
    if covers(result.list(), page) { set.has(page) }
  }

  var kept = no_stretches(), previous: Stretch? = none
  while stretch_after(set, previous) is some(stretch) {
    decreases page_count - (previous?.end else 0)
    invariant every other in kept.list() { other.end <= (previous?.end else 0) }

    previous = stretch
    if kept.is_full() and kept.list().find_min_by(other => other.size()) is some(shortest) {
      if kept.list()[shortest].size() < stretch.size() { kept.remove(shortest) }
    }

    if not kept.is_full() { kept.push(stretch) }
  }

  kept
}

pub fn put_stretches<capacity>(edit out: Writer<capacity>, stretches: Stretches) {
  require 8 * max_stretches_size <= out.room(), are_in_order(stretches.list())
  claim out.bit_count <= old out.bit_count + 8 * max_stretches_size
  claim every message: List<u8> {
    if out.reader_of(message) is some(after) {
      (old out).reader_of(message) is some(before)
        and spells_stretches(before, stretches.list(), 0, after)
    }
  }

  list = stretches.list()
  out.put_count(list.size)
  for i, stretch in list {
    invariant every message: List<u8> {
      if out.reader_of(message) is some(after) {
        (old out).reader_of(message) is some(before)
          and next_count(before).0 == list.size
          and has_stretches(next_count(before).1, list[..i], 0, after)
      }
    }

    out.put_stretch(stretch, list.get(i - 1), 0)
  }
}

pub fn read_stretches(edit reader: Reader) -> Stretches? {
  claim if result is some(found) { are_in_order(found.list()) }
  claim every list: List<Stretch> {
    every end: Reader {
      if list.size <= max_stretches and spells_stretches(old reader, list, 0, end) {
        result is some(found) and found.list() == list and reader == end
      }
    }
  }

  var stretches = no_stretches()
  count = try reader.count()
  if count > max_stretches { return none }
  spec start = reader
  for i in 0..count {
    invariant stretches.size == i and has_stretches(start, stretches.list(), 0, reader)

    prove nth_stretch(start, i + 1, 0) == next_stretch(reader, stretches.list().last(), 0)
    stretches.push(try reader.stretch(stretches.list().last(), 0))
  }

  stretches
}

pub fn put_survey<capacity>(edit out: Writer<capacity>, survey: Survey) {
  require 8 * max_survey_size <= out.room()
  claim out.bit_count <= old out.bit_count + 8 * max_survey_size
  claim every message: List<u8> {
    if out.reader_of(message) is some(after) {
      (old out).reader_of(message) is some(before)
        and next_survey(before) is (some(found), end)
        and end == after
        and found.is_like(survey)
    }
  }

  put_stretches(edit out, survey.blank)
  out.put_flag(survey.digest is not none)
  if survey.digest is some(digest) { out.put_bytes(digest) }
}

pub fn read_survey(edit reader: Reader) -> Survey? {
  claim never panics
  claim terminates

  blank = try read_stretches(edit reader)
  var digest: Digest? = none
  if try reader.flag() {
    var bytes: Digest = [0; digest_size]
    bytes.copy_from(try reader.bytes(digest_size))
    digest = bytes
  }

  // allow(slow-guard): it checks at most 32 stretches, once for each attach.
  Survey { blank, digest }
}

pub inline spec fn next_survey(reader: Reader) -> (Survey?, Reader) {
  var rest = reader
  value = read_survey(edit rest)
  (value, rest)
}
