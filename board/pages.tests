test "a set's stretches hold exactly its pages, and don't touch" (stretches: List<Stretch>) {
  var set = PageSet {}, found = PageSet {}, previous: Stretch? = none
  for stretch in stretches {
    for page in stretch.first..min(stretch.end, stretch.first + 200) { set.add(page) }
  }

  while stretch_after(set, previous) is some(stretch) {
    expect stretch.first > (previous?.end else -1)
    previous = stretch
    for page in stretch.first..stretch.end { found.add(page) }
  }

  expect found == set
}
