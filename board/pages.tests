test "a set's stretches hold exactly its pages, and don't touch" (stretches: List<Stretch>) {
  var set = PageSet {}, found = PageSet {}, last_end = -1
  for stretch in stretches {
    for page in stretch.first..min(stretch.end, stretch.first + 200) { set.add(page) }
  }

  each_stretch(set, stretch => {
    expect stretch.first > last_end
    last_end = stretch.end
    for page in stretch.first..stretch.end { found.add(page) }
  })

  expect found == set
}
