// A set of puzzles, and how it's packed into a link.
import codec
import sha256
import ./puzzle { Puzzle, ends_as_base64, is_code_of }
import ./seal { is_changed_at, is_cut, sealed, unsealed }
import ./tenths { Tenths }
import ./tune_set { fewest_tunes, most_tunes }

// A friend's total, as a link can carry it. It has the range of a Size.
pub type ScoreToBeat = Tenths where 0 <= it <= Tenths(1 << 56)

pub data SetLink { puzzles: List<Puzzle>, to_beat: ScoreToBeat? = none }
  where fewest_tunes <= puzzles.size <= most_tunes

// Returns none if there are too few puzzles or too many.
pub fn SetLink.of(puzzles: [Puzzle], to_beat: ScoreToBeat? = none) -> SetLink? {
  claim (result is none) == (puzzles.size < 2 or puzzles.size > 10)
  claim if result is some(link) { link.puzzles == puzzles and link.to_beat == to_beat }

  if puzzles.size < fewest_tunes or puzzles.size > most_tunes { return none }
  SetLink { puzzles, to_beat }
}

// The friend gets just the puzzles that were sent, in their order, and the score to beat.
pub proof fn comes_back(link: SetLink) { claim SetLink.from_code(link.code()) == link }

// A link that's cut short, or has one wrong character, opens neither as a set nor as a single tune.
pub proof fn is_refused_when_damaged(link: SetLink, code: Str, at: Size) {
  require is_cut(code, link.code()) or is_changed_at(code, link.code(), at)
  claim SetLink.from_code(code) is none
  claim Puzzle.from_code(code) is none

  if is_cut(code, link.code()) {
    seal.shows_a_cut(link.body(), code)  // The size in the seal gives it away.
  } else {
    seal.shows_a_change(link.body(), code, at)  // The CRC does.
  }
}

pub fn SetLink.code(self) -> Text {
  claim ends_as_base64(result)

  sealed(@body())
}

// A body is the score to beat or "new", and then the code of each puzzle's own link, with dots
// between.
spec fn spells(body: Str, link: SetLink) -> Bool {
  parts = body.bytes.parts('.')
  parts.size == link.puzzles.size + 1
    and parts[0] == score_part(link.to_beat).bytes
    and every at, sent in link.puzzles { is_code_of(parts[at + 1], sent) }
}

fn SetLink.body(self) -> Text {
  claim result.size < 65_536 and spells(result, self) and ends_as_base64(result)

  var body = score_part(@to_beat)
  for at, sent in @puzzles {
    invariant body.size <= 500 * (at + 1)
    invariant body.bytes.parts('.').size == at + 1

    code = sent.code()
    body.add(".{code}")
  }

  body
}

fn score_part(to_beat: ScoreToBeat?) -> Text {
  if to_beat is some(score) { "{Int(score)}" } else { "new" }
}

// Returns none if the code is damaged, or isn't a set's.
pub fn SetLink.from_code(code: Str) -> SetLink? {
  claim never panics
  claim terminates
  claim if unsealed(code) is none { result is none }
  claim if result is not none { ends_as_base64(code) }
  claim every sent: SetLink {
    if unsealed(code) is some(body) and spells(body, sent) { result == sent }
  }

  read_parts((try unsealed(code)).split('.').list())
}

fn read_parts(parts: [Str]) -> SetLink? {
  claim if result is not none { parts.size > 0 and ends_as_base64(parts[parts.size - 1]) }
  claim every sent: SetLink {
    if parts.size == sent.puzzles.size + 1
        and parts[0] == score_part(sent.to_beat)
        and (every at, one in sent.puzzles { is_code_of(parts[at + 1], one) }) {
      result == sent
    }
  }

  score = try parts.first()
  var puzzles = List<Puzzle>()
  for part in parts[1..] { puzzles.push(try Puzzle.from_code(part)) }
  to_beat = if score == "new" { none } else { try ScoreToBeat.of(try score.to_int()) }
  SetLink.of(puzzles, to_beat: to_beat)
}

// Links share their progress just when they have the same puzzles in the same order.
pub fn SetLink.progress_id(self) -> Text {
  codec.base64_url(sha256.sha256(SetLink { puzzles: @puzzles }.code()))
}
