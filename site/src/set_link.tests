import ./helpers { three_songs }

fn sample() -> SetLink { SetLink { puzzles: three_songs(), to_beat: 1377 } }

fn is_refused(code: Str) -> Bool {
  SetLink.from_code(code) is none and Puzzle.from_code(code) is none
}

test "a set comes back from its code" (first: Puzzle, others: List<Puzzle>, to_beat: ScoreToBeat?) {
  link = SetLink { puzzles: [first] + others[..min(others.size, 8)] + [first], to_beat }
  expect SetLink.from_code(link.code()) == link and Puzzle.from_code(link.code()) is none
}

// Links that have been sent have to go on working.
test "the layout of a set's code stays the same" {
  expect sample().code()
    == "set.GQOs1wC2.1377"
      + ".AAEAAAEtKGQBHlABFEYBqg4pOUkpKTlJKUlRY0lRY0Zyw6hyZSBKYWNxdWVzAQ"
      + ".AAIAAgEUKGQBHlABFEYBtA9ZWWFxcWFZSTk5SVlaSEtPZGUgdG8gSm95AQ"
      + ".AAIAAQE8KGQBHlABFEYByAtJSUtJSUtJYSo4T0ppbmdsZSBCZWxscwE"
}

// Progress that's been saved is found by this.
test "a set's progress has the same id as it always has, whatever its score to beat" {
  expect SetLink { ..sample(), to_beat: each(none, 0, 1377) }.progress_id()
    == "_bIOGQGY2pwMgmwNd06Faf3b5Y42Y3M1FuTPjbnij4U"
}

test "a set's code that's cut short anywhere is refused" {
  code = sample().code()
  for size in 0..code.size { expect is_refused(code[..size]) }
}

test "a set's code with any one character changed, dropped or doubled is refused" {
  code = sample().code()
  for at in 0..code.size {
    var slips: List<Text> = ["", "é", code[at..at + 1].repeat(2)]
    for byte in u8(0)..128 {
      if byte != code[at] { slips.push("{Char(byte)}") }
    }

    for slip in slips { expect is_refused("{code[..at]}{slip}{code[at + 1..]}") }
  }
}

test "a well sealed code is refused if it has too few tunes, too many, or a score that isn't one" {
  tune = ".{three_songs()[0].code()}"
  ten = "new{tune.repeat(10)}"
  expect SetLink.from_code(sealed(ten)) is not none
  for body in ["", "new{tune}", ten + tune, ten + ".", "-1{tune}{tune}", "x{tune}{tune}"] {
    expect is_refused(sealed(body))
  }
}

test "the largest score to beat is the one that links have always allowed" {
  tunes = ".{three_songs()[0].code()}".repeat(2)
  expect not is_refused(sealed("72057594037927936{tunes}"))
  expect is_refused(sealed("72057594037927937{tunes}"))
}
