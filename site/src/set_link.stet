// A set of puzzles, and how it's packed into a link.
import codec
import crc
import sha256
import ./puzzle { Puzzle }
import ./tune_set { fewest_tunes, most_tunes }

// `to_beat` is a friend's total, in tenths of a second.
pub data SetLink { puzzles: List<Puzzle>, to_beat: Size? = none }
  where fewest_tunes <= puzzles.size <= most_tunes

// Returns none if there are too few puzzles or too many.
pub fn SetLink.of(puzzles: [Puzzle], to_beat: Size? = none) -> SetLink? {
  claim (result is none) == (puzzles.size < 2 or puzzles.size > 10)
  claim if result is some(link) { link.puzzles == puzzles and link.to_beat == to_beat }

  if puzzles.size < fewest_tunes or puzzles.size > most_tunes { return none }
  SetLink { puzzles, to_beat }
}

// A code is a seal and then a body, as in "set.CHECK.1377.PUZZLE.PUZZLE". The body has the score to
// beat or "new", and then the code of each puzzle's own link.
pub fn SetLink.code(self) -> Text {
  var body = if @to_beat is some(score) { "{score}" } else { "new" }
  for puzzle in @puzzles { body.add(".{puzzle.code()}") }
  seal_of(body) + body
}

// Links share their progress just when they have the same puzzles in the same order.
pub fn SetLink.progress_id(self) -> Text {
  codec.base64_url(sha256.sha256(SetLink { puzzles: @puzzles }.code()))
}

// The body's size shows up any cut, and its CRC any wrong character. A single tune's code has no
// dots, so with two of them here, one wrong character can't make this pass for one.
fn seal_of(body: [u8]) -> Text {
  claim result.size == seal_size

  var check = List<u8>()
  check.put_be32(crc.crc32(0, body))
  check.put_be16(u16.wrap(body.size))
  "set.{codec.base64_url(check)}."
}

const seal_size = 13

// Returns none if the code is damaged, or isn't a set's.
pub fn SetLink.from_code(code: Str) -> SetLink? {
  claim never panics
  claim terminates

  if code.size < seal_size { return none }
  body = code.bytes[seal_size..]
  if code.bytes[..seal_size] != seal_of(body).bytes { return none }

  (score, codes) = (try body.utf8()).cut('.')
  var puzzles = List<Puzzle>()
  for puzzle_code in (try codes).split('.') { puzzles.push(try Puzzle.from_code(puzzle_code)) }
  SetLink.of(puzzles, to_beat: if score == "new" { none } else { try Size.of(try score.to_int()) })
}
