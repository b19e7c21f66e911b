// Terms for the proof that a report reads back as it was written.
part of replies

inline spec fn next_outcome(reader: Reader) -> (Outcome?, Reader) {
  var rest = reader
  value = read_outcome(edit rest)
  (value, rest)
}

// The last of the first `count` pages, and the reader after it.
spec fn nth_page(reader: Reader, count: Int) -> (Page?, Reader) {
  if count <= 0 { return (none, reader) }
  (previous, rest) = nth_page(reader, count - 1)
  next_page(rest, previous else 0)
}

spec fn has_pages(start: Reader, pages: [Page]) -> Bool {
  every i in 0..pages.size { nth_page(start, i + 1).0 == pages[i] }
}

spec fn spells_pages(start: Reader, pages: [Page], contents: [u8], end: Reader) -> Bool {
  opaque

  (count, first) = next_count(start)
  if count != pages.size or pages.size > max_wants or contents.size > pages.size * page_size {
    return false
  }

  if pages.size == 0 { return first == end }
  (size, rest) = next_count(nth_page(first, pages.size).1)
  has_pages(first, pages)
    and size == contents.size
    and next_bytes(rest, contents.size) == (contents, end)
}

spec fn stretches_from(set: PageSet, previous: Stretch?) -> List<Stretch> {
  decreases page_count - (previous?.end else 0)
  claim result.size <= page_count - (previous?.end else 0)
  claim every page: Page {
    covers(result, page) == (page > (previous?.end else -1) and set.has(page))
  }

  next = stretch_after(set, previous) else return []
  [next] + stretches_from(set, next)
}

spec fn stretches_of(set: PageSet) -> List<Stretch> { stretches_from(set, none) }

// Whether `previous` is the last of the set's first `done` stretches.
spec fn has_reached(set: PageSet, done: Int, previous: Stretch?) -> Bool {
  all = stretches_of(set)
  0 <= done <= all.size
    and previous == all.get(done - 1)
    and all[done..] == stretches_from(set, previous)
}
