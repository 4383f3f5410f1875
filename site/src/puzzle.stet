// All that a friend needs to play, and how it's packed into a link.
import codec
import json { Json }
import ./plan { Plan, Ramp, Seconds }
import ./separation { Cue, Destination, Direction, Instrument, Percent, Side }
import ./sheet { Sheet, Title }
import ./songbook { Song }
import ./tune { Note, Pitch, Tempo, Tune, lowest_key }

// The decoys are woven again from the seed, so a link that's been tampered with can't break their
// rules.
pub data Puzzle { title: Answer, tune: Tune, seed: u16, destination: Destination, plan: Plan }
Puzzle is Json

// The version's byte ends a link. If a title had it, a link cut short there would seem to be whole.
pub type Answer = Title where not it.has(version)

pub fn answer_of(title: Title) -> Answer {
  claim if not title.has(version) { result == title }

  if title.has(version) { title.replace("\u{1}", "") } else { title }
}

// A puzzle doesn't say who named it, so its name counts as typed unless it's on that song's notes.
pub fn Puzzle.sheet(self) -> Sheet {
  is_borrowed = Song.all.any(song => song.title == @title and song.tune().notes == @tune.notes)
  Sheet { title: @title, is_title_typed: not is_borrowed, notes: @tune.notes, tempo: @tune.tempo }
}

// The bytes are a header, one for each note, the title, and then the version. With the version
// last, a link that's been cut short is refused. The header has:
//
//     0 to 1    the seed
//     2 to 4    the destination
//     5 to 14   the plan
//     15        the tempo
//     16        the number of notes
const header_size = 17
const version: u8 = 1

// These are the bytes that links already sent have.
spec fn spells(bytes: [u8], puzzle: Puzzle) -> Bool {
  (notes, to) = (puzzle.tune.notes, puzzle.destination)
  bytes.size == 17 + notes.size + puzzle.title.size + 1
    and 256 * bytes[0] + bytes[1] == puzzle.seed
    and bytes[2] == (match to.direction {
      :higher => 0
      :lower => 1
    })
    and bytes[3] == (match to.instrument {
      :pluck => 0
      :reed => 1
      :bell => 2
    })
    and bytes[4] == (match to.side {
      :left => 0
      :right => 1
    })
    and spells_plan(bytes[5..15], puzzle.plan)
    and bytes[15] == puzzle.tune.tempo
    and bytes[16] == notes.size
    and (every at, note in notes { bytes[17 + at] == 8 * (note.pitch - 60) + note.length - 1 })
    and bytes[17 + notes.size..bytes.size - 1] == puzzle.title.bytes
    and bytes[bytes.size - 1] == 1
}

spec fn spells_plan(bytes: [u8], plan: Plan) -> Bool {
  bytes.size == 10
    and bytes[0] == plan.seconds
    and spells_ramp(bytes, 1, plan.pitch)
    and spells_ramp(bytes, 4, plan.tone)
    and spells_ramp(bytes, 7, plan.position)
}

spec fn spells_ramp(bytes: [u8], at: Int, ramp: Ramp) -> Bool {
  0 <= at <= bytes.size - 3
    and bytes[at] == ramp.from
    and bytes[at + 1] == ramp.to
    and bytes[at + 2] == (if ramp.is_used { 1 } else { 0 })
}

pub spec fn is_code_of(code: [u8], puzzle: Puzzle) -> Bool {
  opaque

  not code.has('.') and codec.from_base64(code) is some(bytes) and spells(bytes, puzzle)
}

pub spec fn ends_as_base64(code: [u8]) -> Bool {
  code.size > 0
    and code[code.size - 1] is 'A'..='Z' | 'a'..='z' | '0'..='9' | '-' | '_' | '+' | '/' | '='
      | '\r' | '\n'
}

// The friend gets just the tune, seed and reveal that the player sent.
pub proof fn comes_back(puzzle: Puzzle) { claim Puzzle.from_code(puzzle.code()) == puzzle }

// A link that's lost its end is refused.
pub proof fn is_refused_when_cut(puzzle: Puzzle, kept: Size) {
  spec whole = puzzle.bytes()
  claim if kept < whole.size { read_puzzle(whole[..kept]) is none }
}

// The code keeps the answer from a glance, and no more than that.
pub fn Puzzle.code(self) -> Text {
  claim is_code_of(result, self)
  claim not result.has('.') and result.size < 450 and ends_as_base64(result)

  codec.base64_url(@bytes())
}

fn Puzzle.bytes(self) -> List<u8> {
  claim spells(result, self)
  claim never panics

  var bytes = List<u8>()
  bytes.put_be16(@seed)
  bytes.extend([
    u8(Int(@destination.direction)),
    u8(Int(@destination.instrument)),
    u8(Int(@destination.side)),
  ])
  bytes.push(u8(@plan.seconds))
  for cue in Cue.all {
    ramp = @plan.ramp(cue)
    bytes.extend([u8(ramp.from), u8(ramp.to), if ramp.is_used { 1 } else { 0 }])
  }

  bytes.extend([u8(@tune.tempo), u8(@tune.notes.size)])
  for note in @tune.notes {
    bytes.push(u8((note.pitch - lowest_key) * 8 + note.length - 1))
  }

  bytes.extend(@title)
  bytes.push(version)
  bytes
}

// Returns none if the code is damaged.
pub fn Puzzle.from_code(code: Str) -> Puzzle? {
  claim if code.size < 4 or code.has('.') { result is none }
  claim if result is not none { ends_as_base64(code) }
  claim every sent: Puzzle {
    if is_code_of(code, sent) { result == sent }
  }

  claim never panics
  claim terminates

  // Only a set's code has dots.
  if code.has('.') { return none }
  read_puzzle(try codec.from_base64(code))
}

fn read_puzzle(all_bytes: [u8]) -> Puzzle? {
  claim if result is not none {
    all_bytes.size > header_size
      and all_bytes.size > header_size + all_bytes[16]
      and all_bytes.last() == version
  }

  claim every sent: Puzzle {
    if spells(all_bytes, sent) { result == sent }
  }

  bytes = try all_bytes.strip_suffix([version])
  title_start = header_size + Int(try bytes.get(16))
  if bytes.size < title_start { return none }

  var notes = List<Note>()
  for byte in bytes[header_size..title_start] {
    notes.push(Note { pitch: try Pitch.of(lowest_key + byte / 8), length: byte % 8 + 1 })
  }

  Puzzle {
    title: answer_of(try Title.of(try bytes[title_start..].utf8())),
    tune: try Tune.from_notes(notes, try Tempo.of(bytes[15])),
    seed: try bytes.be16(0),
    destination: try read_destination(bytes[2..5]),
    plan: try read_plan(bytes[5..15]),
  }
}

fn read_destination(bytes: [u8]) -> Destination? {
  Destination {
    direction: try Direction.all.get(bytes[0]),
    instrument: try Instrument.all.get(bytes[1]),
    side: try Side.all.get(bytes[2]),
  }
}

fn read_plan(bytes: [u8]) -> Plan? {
  proved require bytes.size == 10
  claim every sent: Plan {
    if spells_plan(bytes, sent) { result == sent }
  }

  var plan = Plan { seconds: try Seconds.of(bytes[0]) }
  for at, cue in Cue.all {
    plan = try plan.with_ramp(cue, try read_ramp(bytes[1 + 3 * at..]))
  }

  plan
}

fn read_ramp(bytes: [u8]) -> Ramp? {
  (from, to) = (try Percent.of(bytes[0]), try Percent.of(bytes[1]))
  if from > to { return none }
  Ramp { from, to, is_used: bytes[2] == 1 }
}
