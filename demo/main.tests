test "each step of the demo, with its backtrace, takes one round trip" {
  session = debug(Options {}, CableOptions {})
  expect session.result == 479_001_600
  expect session.views[6].text == "0010: 00030210  f(11) f(12)"

  // Attaching takes two, and the last step finds the halt.
  expect session.round_trips == 2 + session.views.size + 1
  expect session.views.size == 90 and session.views.sum(view => view.reads) == 1286
}

test "neither guessing nor noise changes what the demo shows" {
  plain = debug(Options { lookahead: 0 }, CableOptions {})
  expect debug(Options {}, CableOptions { mishap_percent: each(0, 20) }).views == plain.views
}
