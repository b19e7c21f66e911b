// Terms for the proof that a report reads back as it was written.
part of replies

inline spec fn next_outcome(reader: Reader) -> (Outcome?, Reader) {
  var rest = reader
  value = read_outcome(edit rest)
  (value, rest)
}

// One place's values and the reader after them, or none if the message ends too soon.
spec fn next_values(reader: Reader) -> (Values?, Reader)? {
  (has_any, first) = next_flag(reader)
  if not (try has_any) { return (none, first) }
  (before, second) = next_number(first)
  (after, rest) = next_number(second)
  (Values { before: try before, after: try after }, rest)
}

// The same, for the last of the first `count` places.
spec fn nth_values(reader: Reader, count: Int) -> (Values?, Reader)? {
  if count <= 0 { return (none, reader) }
  next_values((try nth_values(reader, count - 1)).1)
}

spec fn spells_values(start: Reader, values: [Values?], end: Reader) -> Bool {
  nth_values(start, values.size) is some((_, rest)) and rest == end and every i in 0..values.size {
    nth_values(start, i + 1) is some((found, _)) and found == values[i]
  }
}

// The last of the first `count` pages, and the reader after it.
spec fn nth_page(reader: Reader, count: Int) -> (Page?, Reader) {
  if count <= 0 { return (none, reader) }
  (previous, rest) = nth_page(reader, count - 1)
  next_page(rest, previous else 0)
}

spec fn has_pages(start: Reader, pages: [Page]) -> Bool {
  every i in 0..pages.size { nth_page(start, i + 1).0 == pages[i] }
}

spec fn spells_pages(start: Reader, pages: [Page], contents: [u8], end: Reader) -> Bool {
  opaque

  (count, first) = next_count(start)
  if count != pages.size or pages.size > max_wants or contents.size > pages.size * page_size {
    return false
  }

  if pages.size == 0 { return first == end }
  (size, rest) = next_count(nth_page(first, pages.size).1)
  has_pages(first, pages)
    and size == contents.size
    and next_bytes(rest, contents.size) == (contents, end)
}

spec fn stretches_from(set: PageSet, previous: Stretch?) -> List<Stretch> {
  decreases page_count - (previous?.end else 0)
  claim result.size <= page_count - (previous?.end else 0)
  claim every page: Page {
    covers(result, page) == (page > (previous?.end else -1) and set.has(page))
  }

  next = stretch_after(set, previous) else return []
  [next] + stretches_from(set, next)
}

spec fn stretches_of(set: PageSet) -> List<Stretch> { stretches_from(set, none) }

// Whether `previous` is the last of the set's first `done` stretches.
spec fn has_reached(set: PageSet, done: Int, previous: Stretch?) -> Bool {
  all = stretches_of(set)
  0 <= done <= all.size
    and previous == all.get(done - 1)
    and all[done..] == stretches_from(set, previous)
}
