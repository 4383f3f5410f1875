import ./songbook { read_notes }

fn sample() -> Puzzle {
  Puzzle {
    title: "Für",
    tune: Tune { notes: read_notes("C4:1 D4 E4:3 C6:8"), tempo: 120 },
    seed: 258,
    destination: Destination { instrument: :bell },
    plan: Plan {},
  }
}

test "a puzzle comes back from its code" (puzzle: Puzzle) {
  expect Puzzle.from_code(puzzle.code()) == puzzle
}

// Links that have been sent have to go on working.
test "the layout of a code stays the same" {
  header = "0102" + "000201" + "2d2864011450010a4601" + "78" + "04"
  expect codec.from_base64(sample().code())
    == codec.from_hex(header + "001122c7" + "46c3bc72" + "01")
}

test "a link that was sent with the version's byte in its title still opens" {
  header = "0102" + "000201" + "2d2864011450010a4601" + "78" + "04"
  bytes = codec.from_hex(header + "001122c7" + "4601c3bc72" + "01") else panic("that's hex")
  expect Puzzle.from_code(codec.base64_url(bytes)) == sample()
}

test "a code that's cut short anywhere is refused" {
  code = sample().code()
  for size in 0..code.size { expect Puzzle.from_code(code.first_bytes(size)) is none }
}

test "no wrong byte causes a panic" (wrong: u8) {
  bytes = codec.from_base64(sample().code()) else panic("a code is base64")
  for at in 0..bytes.size {
    var damaged = copy bytes
    damaged[at] = wrong
    _ = Puzzle.from_code(codec.base64_url(damaged))
  }
}
