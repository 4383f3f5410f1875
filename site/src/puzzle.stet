// All that a friend needs to play, and how it's packed into a link.
import codec
import ./plan { Plan, Ramp, Seconds }
import ./separation { Cue, Destination, Direction, Instrument, Percent, Side }
import ./sheet { Title }
import ./tune { Note, Pitch, Tempo, Tune, lowest_key }

// The decoys are woven again from the seed, so a link that's been tampered with can't break their
// rules.
pub data Puzzle { title: Title, tune: Tune, seed: u16, destination: Destination, plan: Plan }

// The bytes are a header, one for each note, the title, and then the version. With the version
// last, a link that's been cut short is refused. The header has:
//
//     0 to 1    the seed
//     2 to 4    the destination
//     5 to 14   the plan
//     15        the tempo
//     16        the number of notes
const header_size = 17
const version: u8 = 1

// The code keeps the answer from a glance, and no more than that.
pub fn Puzzle.code(self) -> Text {
  var bytes = List<u8>()
  bytes.put_be16(@seed)
  bytes.extend([
    u8(Int(@destination.direction)),
    u8(Int(@destination.instrument)),
    u8(Int(@destination.side)),
  ])
  bytes.push(u8(@plan.seconds))
  for cue in Cue.all {
    ramp = @plan.ramp(cue)
    bytes.extend([u8(ramp.from), u8(ramp.to), if ramp.is_used { 1 } else { 0 }])
  }

  bytes.extend([u8(@tune.tempo), u8(@tune.notes.size)])
  for note in @tune.notes {
    bytes.push(u8((note.pitch - lowest_key) * 8 + note.length - 1))
  }

  bytes.extend(@title)
  bytes.push(version)
  codec.base64_url(bytes)
}

// Returns none if the code is damaged.
pub fn Puzzle.from_code(code: Str) -> Puzzle? {
  all_bytes = try codec.from_base64(code)
  bytes = try all_bytes.strip_suffix([version])
  title_start = header_size + Int(try bytes.get(16))
  if bytes.size < title_start { return none }

  var notes = List<Note>()
  for byte in bytes[header_size..title_start] {
    notes.push(Note { pitch: try Pitch.of(lowest_key + byte / 8), length: byte % 8 + 1 })
  }

  Puzzle {
    title: try Title.of(try bytes[title_start..].utf8()),
    tune: try Tune.from_notes(notes, try Tempo.of(bytes[15])),
    seed: try bytes.be16(0),
    destination: try read_destination(bytes[2..5]),
    plan: try read_plan(bytes[5..15]),
  }
}

fn read_destination(bytes: [u8]) -> Destination? {
  Destination {
    direction: try Direction.all.get(bytes[0]),
    instrument: try Instrument.all.get(bytes[1]),
    side: try Side.all.get(bytes[2]),
  }
}

fn read_plan(bytes: [u8]) -> Plan? {
  var plan = Plan { seconds: try Seconds.of(bytes[0]) }
  for at, cue in Cue.all {
    plan = try plan.with_ramp(cue, try read_ramp(bytes[1 + 3 * at..]))
  }

  plan
}

fn read_ramp(bytes: [u8]) -> Ramp? {
  (from, to) = (try Percent.of(bytes[0]), try Percent.of(bytes[1]))
  if from > to { return none }
  Ramp { from, to, is_used: bytes[2] == 1 }
}
