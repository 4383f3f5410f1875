// One friend's attempt at a puzzle: their guesses, and the time that they end with.
import json { Json }
import unicode

pub const penalty_seconds = 5

// `time` is where the clock was stopped, in milliseconds.
pub data Guess { name: Text, time: Int }

pub type Outcome = solved(time: Int) | gave_up(time: Int)

pub type Round { pub readonly misses: List<Guess> = [], pub readonly outcome: Outcome? = none }

Guess is Json
Outcome is Json
pub Round is Json

pub fn Round.new() -> Round { Round {} }

pub fn Round.guess(edit self, guess: Guess, title: Str) {
  claim if old @outcome is not none { identical(self, old self) }

  // A tune's own title is always right, and adds no seconds.
  claim if old @outcome is none and guess.name == title and not title.is_blank() {
    @outcome == :solved(guess.time) and @misses == old @misses
  }

  // Any other guess ends the round if it's right, and is counted once if it's wrong.
  claim if old @outcome is none and not guess.name.is_blank() {
    if names_match(guess.name, title) {
      @outcome == :solved(guess.time) and @misses == old @misses
    } else {
      @outcome is none and @misses == old @misses + [guess]
    }
  }

  claim if guess.name.is_blank() { identical(self, old self) }

  if @outcome is not none or guess.name.is_blank() { return }
  if names_match(guess.name, title) { @outcome = :solved(guess.time) } else { @misses.push(guess) }
}

pub fn Round.give_up(edit self, time: Int) {
  claim if old @outcome is not none { identical(self, old self) }
  claim if old @outcome is none { @outcome == :gave_up(time) and @misses == old @misses }

  if @outcome is none { @outcome = :gave_up(time) }
}

// A tune can have several names, so a friend who has seen the answer may say that their last guess
// was right.
pub fn Round.accept_last_miss(edit self) {
  claim if old @outcome is some(:gave_up(_)) and (old @misses).last() is some(last) {
    @outcome == :solved(last.time) and @misses + [last] == old @misses
  } else {
    identical(self, old self)
  }

  if @outcome is some(:gave_up(_)) and @misses.pop() is some(guess) {
    @outcome = :solved(guess.time)
  }
}

pub fn Round.with_penalties(self, time: Int) -> Int {
  claim result == time + 5000 * @misses.size

  time + @misses.size * penalty_seconds * 1000
}

// A guess needn't be exact. It's right if much of it is spelled nearly like much of the title.
fn names_match(guess: Str, title: Str) -> Bool {
  claim never panics
  claim terminates

  // A title with no letters or digits has no runs, so only this can match it.
  if unicode.trim(guess) == unicode.trim(title) { return true }

  title_runs = long_runs(title)
  long_runs(guess).any(guessed => title_runs.any(wanted => runs_match(guessed, wanted)))
}

// Some words in a row from a name.
data Run {
  spelling: Text,  // This has no spaces.
  digits: List<u8>,
  length: Int,  // This is in characters, with one space between words.
  starts_name: Bool,
  ends_name: Bool,
}

// The runs that are at least half as long as the name.
fn long_runs(name: Str) -> List<Run> {
  plain = plain_words(name)
  (words, name_length) = (plain.words().list(), plain.char_count())
  var runs = List<Run>()
  for from in 0..words.size {
    for to in from + 1..=words.size {
      text = words[from..to].join(" ")
      length = text.char_count()
      if 2 * length < name_length { continue }
      runs.push(Run {
        spelling: text.replace(" ", ""),
        digits: text.bytes.filter(byte => byte.is_digit()),
        length,
        starts_name: from == 0,
        ends_name: to == words.size,
      })
    }
  }

  runs
}

fn runs_match(guessed: Run, wanted: Run) -> Bool {
  // Names that both have words left over at one end differ there, like "Let It Go" and "Let It Be".
  (guessed.starts_name or wanted.starts_name)
    and (guessed.ends_name or wanted.ends_name)
    and guessed.digits == wanted.digits
    and slips_between(guessed.spelling, wanted.spelling) <= wanted.length / 6
}

// The fewest letters to add, drop or change to turn one spelling into the other.
fn slips_between(first: Str, second: Str) -> Int {
  var letters = List<Char>()
  for letter in second.chars { letters.push(letter) }

  // This has the answer for the part of `first` that's been read, and each prefix of `second`.
  var slips = List.filled_by(letters.size + 1, count => Int(count))
  for typed in first.chars {
    invariant slips.size == letters.size + 1
    invariant every at, count in slips { 0 <= count <= first.size - _rest.size + at }

    var next: List<Int> = [slips[0] + 1]
    for at, letter in letters {
      changed = slips[at] + (if typed == letter { 0 } else { 1 })
      next.push(min(changed, min(slips[at + 1], next[at]) + 1))
    }

    slips = next
  }

  slips[letters.size]
}

// Drops case, accents and punctuation. Any kind of space or dash ends a word.
fn plain_words(name: Str) -> Text {
  var plain = ""
  for character in unicode.nfd(name).chars {
    if unicode.digit_value(character) is some(digit) {
      plain.add("{digit}")
    } else if unicode.is_letter(character) {
      plain.push_char(character)
    } else if character.is_space() or unicode.category(character) == :dash_punctuation {
      plain.push(' ')
    }
  }

  // Some letters are the same only as capitals, like ß and ss, or ı and i.
  unicode.upper(unicode.lower(plain)).words().list().join(" ")
}
