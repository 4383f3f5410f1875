// One friend's attempt at a puzzle: their guesses, and the time that they end with.
import unicode

pub const penalty_seconds = 5

// `time` is where the clock was stopped, in milliseconds.
pub data Guess { name: Text, time: Int }

pub type Outcome = solved(time: Int) | gave_up(time: Int)

pub type Round { pub readonly misses: List<Guess> = [], pub readonly outcome: Outcome? = none }

pub fn Round.new() -> Round { Round {} }

pub fn Round.guess(edit self, guess: Guess, title: Str) {
  claim if old @outcome is not none { identical(self, old self) }

  if @outcome is not none or guess.name.is_blank() { return }
  if names_match(guess.name, title) { @outcome = :solved(guess.time) } else { @misses.push(guess) }
}

pub fn Round.give_up(edit self, time: Int) {
  claim if old @outcome is not none { identical(self, old self) }

  if @outcome is none { @outcome = :gave_up(time) }
}

// A tune can have several names, so a friend who has seen the answer may say that their last guess
// was right.
pub fn Round.accept_last_miss(edit self) {
  if @outcome is some(:gave_up(_)) and @misses.pop() is some(guess) {
    @outcome = :solved(guess.time)
  }
}

pub fn Round.with_penalties(self, time: Int) -> Int { time + @misses.size * penalty_seconds * 1000 }

// A guess needn't be exact. It can have a slip in every six letters, or be a good part of the
// title, or add a little to it.
fn names_match(guess: Str, title: Str) -> Bool {
  (guessed, wanted) = (plain_words(guess), plain_words(title))
  if wanted.is_empty() { return unicode.trim(guess) == unicode.trim(title) }
  most_slips = wanted.char_count() / 6
  slips = slips_between(guessed.replace(" ", ""), wanted.replace(" ", ""))
  slips <= most_slips or is_much_of(guessed, wanted) or is_much_of(wanted, guessed)
}

// The fewest letters to add, drop or change to turn one spelling into the other.
fn slips_between(first: Str, second: Str) -> Int {
  var letters = List<Char>()
  for letter in second.chars { letters.push(letter) }

  // This has the answer for the part of `first` that's been read, and each prefix of `second`.
  var slips = List.filled_by(letters.size + 1, count => Int(count))
  for typed in first.chars {
    var next: List<Int> = [slips[0] + 1]
    for at, letter in letters {
      changed = slips[at] + (if typed == letter { 0 } else { 1 })
      next.push(min(changed, min(slips[at + 1], next[at]) + 1))
    }

    slips = next
  }

  slips[letters.size]
}

fn is_much_of(part: Str, whole: Str) -> Bool {
  " {whole} ".contains(" {part} ") and 2 * part.size >= whole.size
}

// Drops case, accents and punctuation.
fn plain_words(name: Str) -> Text {
  var plain = ""
  for character in unicode.nfd(unicode.lower(name)).chars {
    if unicode.is_letter(character) or unicode.is_digit(character) { plain.push_char(character) }
    if character is ' ' | '-' { plain.push(' ') }
  }

  plain.words().list().join(" ")
}
