// A survey tells a host that has just attached which pages it needn't fetch: those that are blank,
// and those that it remembers from before, if they haven't changed.
//
// It goes with the first request after an attach, and describes RAM before that request's action.
// It isn't part of the attach, whose report could be a late one from before the board was reset.
import sha256 { Sha256 }
import ./few { Few }
import ./fields { Reader, Writer }
import ../board/pages { Page, PageSet, Stretch, each_stretch, is_blank, page_count, page_size }
import ../board/ram { Ram }

const max_stretches = 32
const digest_size = 32

pub const max_stretches_size = 2 + 8 * max_stretches
pub const max_survey_size = max_stretches_size + 2 + digest_size

pub type Stretches = Few<Stretch, max_stretches>
pub type Digest = [u8; digest_size]

// There's no digest if the host remembers nothing.
pub data Survey { blank: Stretches, digest: Digest? }

pub fn Survey.new(ram: Ram, remembered: Stretches) -> Survey {
  var blank = PageSet {}
  for page in 0..page_count {
    if is_blank(ram.bytes.chunk(page, page_size)) { blank.add(page) }
  }

  digest = digest_of(
    remembered,
    (edit hash, page) => hash_page(edit hash, page, ram.bytes.chunk(page, page_size)),
  )
  Survey { blank: longest_stretches(blank), digest }
}

// `add` has to pass each page's bytes to `hash_page`.
pub fn digest_of(stretches: Stretches, add: fn(edit Sha256, Page)) -> Digest? {
  if stretches.size == 0 { return none }
  var hash = Sha256()
  for stretch in stretches.list() {
    for page in stretch.first..stretch.end { add(edit hash, page) }
  }

  hash.digest()
}

// Blank pages can be skipped, since the others are hashed with their numbers.
pub inline fn hash_page(edit hash: Sha256, page: Page, bytes: [u8]) {
  require bytes.size == page_size

  if is_blank(bytes) { return }
  hash.add(u16(page).le_bytes())
  hash.add(bytes)
}

pub fn no_stretches() -> Stretches { Stretches(Stretch { first: 0, end: 1 }) }

// As much of a set as fits in a survey.
pub fn longest_stretches(set: PageSet) -> Stretches {
  var kept = no_stretches()
  each_stretch(set, stretch => {
    if kept.is_full() {
      shortest = kept.list().find_min_by(other => other.size()) else return
      if kept.list()[shortest].size() >= stretch.size() { return }
      kept.remove(shortest)
    }

    kept.push(stretch)
  })

  kept
}

pub fn put_stretches<capacity>(edit out: Writer<capacity>, stretches: Stretches) {
  out.put_count(stretches.size)
  var previous: Stretch? = none
  for stretch in stretches.list() { out.put_stretch(stretch, replace(edit previous, stretch), 0) }
}

pub fn read_stretches(edit reader: Reader) -> Stretches? {
  var stretches = no_stretches()
  count = try reader.count()
  if count > max_stretches { return none }
  for _ in 0..count {
    stretches.push(try reader.stretch(stretches.list().last(), 0))
  }

  stretches
}

pub fn put_survey<capacity>(edit out: Writer<capacity>, survey: Survey) {
  put_stretches(edit out, survey.blank)
  out.put_flag(survey.digest is not none)
  if survey.digest is some(digest) { out.put_bytes(digest) }
}

pub fn read_survey(edit reader: Reader) -> Survey? {
  blank = try read_stretches(edit reader)
  if not (try reader.flag()) { return Survey { blank, digest: none } }
  var digest: Digest = [0; digest_size]
  digest.copy_from(try reader.bytes(digest_size))
  Survey { blank, digest }
}
