import random
import ./songbook { Song }

expect slips_between("kitten", "sitting") == 3 and slips_between("sitting", "kitten") == 3
expect slips_between("", "lamb") == 4 and slips_between("lamb", "lamb") == 0

expect names_match("frere jaques", "Frère Jacques")
expect names_match("twinkle twinkle", "Twinkle, Twinkle, Little Star")
expect names_match("Happy birthday to you!", "Happy Birthday")
expect names_match("old mcdonald", "Old MacDonald")
expect names_match("when the saints", "When the Saints Go Marching In")
expect names_match("КАЛИНКА", "Калинка")

expect names_match("交響曲第５番", "交響曲第5番")
  and not names_match("交響曲第９番", "交響曲第５番")

expect not names_match("little", "Mary Had a Little Lamb")
expect not names_match("Yelp", "Help")
expect names_match("🎂", "🎂") and not names_match("?", "🎂")

// A name may be misspelled, cut short and added to, all at once.
expect names_match("Old McDonald had a farm", "Old MacDonald")
expect names_match("Oh when the saints", "When the Saints Go Marching In")
expect names_match("when the saints come marching in", "When the Saints Go Marching In")
expect names_match("twinkle twinkel", "Twinkle, Twinkle, Little Star")
expect names_match("twinkle,twinkle", "Twinkle, Twinkle, Little Star")
expect names_match("happy birthdy to you", "Happy Birthday")

// A keyboard, or text that's pasted, may have other spaces, dashes, capitals and digits.
expect names_match("Happy Birthday", "Happy\u{a0}Birthday\u{a0}to\u{a0}You")
expect names_match("さくら さくら", "さくら\u{3000}さくら\u{3000}やよい")
expect names_match("Greensleeves", "Greensleeves—Tudor")
expect names_match("GRÜSS GOTT", "Grüß Gott")
expect names_match("KIRMIZI", "Kırmızı")
expect names_match("第9", "第９")

// These name other tunes, or too little of this one.
expect not names_match("Symphony No. 9", "Symphony No. 5")
expect not names_match("Beethoven's 9th", "Beethoven's 5th")
expect not names_match("Let It Go", "Let It Be")
expect not names_match("Star Trek", "Star Wars")
expect not names_match("Hey Joe", "Hey Jude")
expect not names_match("night", "Silent Night")

test "no song's name is taken for another's" (guessed: Song, wanted: Song) {
  expect names_match(guessed.title, wanted.title) == (guessed == wanted)
}

test "each miss adds five seconds, but a blank guess or an accepted one adds none" {
  var round = Round()
  for at, name in ["Greensleeves", " ", "Brother John"] {
    round.guess(Guess { name, time: 1000 * (at + 1) }, "Frère Jacques")
  }

  expect round.outcome is none and round.with_penalties(3000) == 13_000
  round.give_up(9000)
  round.accept_last_miss()
  round.accept_last_miss()
  expect round.outcome == :solved(3000) and round.with_penalties(3000) == 8000
}

test "a slip anywhere in a title is forgiven, whichever end has words added" {
  title = each(Song.all).title
  for at, byte in title.bytes {
    if byte is not 'a'..='z' { continue }
    for slip in ["", "x", "x{Char(byte)}"] {
      name = "{title[..at]}{slip}{title[at + 1..]}"
      for guess in [name, "Oh, {name}", "{name} song", "Oh, {name} song"] {
        expect names_match(guess, title)
      }
    }
  }
}

test "a title with another number in it is another tune, wherever the number is" {
  words = each(Song.all).title.words().list()
  for at in 0..=words.size {
    (before, after) = (words[..at].join(" "), words[at..].join(" "))
    for guessed in [5, 9, 55, 59, 95] {
      for wanted in [5, 59] {
        expect names_match("{before} {guessed} {after}", "{before} {wanted} {after}")
          == (guessed == wanted)
      }
    }
  }
}

// These are too short for a slip to be forgiven, so none can hide a difference.
const short_words: List<Text> = ["süß", "ışık", "οδός", "ёж", "go", "第9", "5", "さくら"]

const gaps: List<Text> = [" ", "\t", "\u{a0}", "\u{202f}", "\u{3000}", "-", "\u{2011}", "–", "—"]

fn retyped(words: [Text], edit rng: random.Rng) -> Text {
  var text = ""
  for word in words {
    cased = if rng.below(2) == 0 { unicode.upper(word) } else { unicode.nfd(word) }
    text.add(if rng.below(2) == 0 { cased.replace("9", "９").replace("5", "٥") } else { cased })
    text.add(gaps[rng.below(gaps.size)])
  }

  text
}

test "how its spaces, dashes, capitals and digits are typed never changes a verdict" (seed: u64) {
  var rng = random.new(seed)
  title = List.filled_by(1 + rng.below(4), _ => copy short_words[rng.below(short_words.size)])
  for from in 0..title.size {
    for to in from + 1..=title.size {
      guess = title[from..to]
      expect names_match(retyped(guess, edit rng), retyped(title, edit rng))
        == names_match(guess.join(" "), title.join(" "))
    }
  }
}

// The rest of this file is a slow model of the rule for guesses, which shares no code with it.
data Word { typed: Text, plain: Text }

// The words of a family are a few slips apart, so that many guesses are near the limit.
const families: List<List<Word>> = [
  family(["a", "Oh,", "go", "GOES"], ["a", "oh", "go", "goes"]),
  family(["Frère", "frere's", "freer", "ere"], ["frere", "freres", "freer", "ere"]),
  family(["Mac", "Mc", "Mac,a", "MacGo"], ["mac", "mc", "maca", "macgo"]),
  family(["Ёлка", "ёлки", "ЕЛЬ", "ёлочка"], ["елка", "елки", "ель", "елочка"]),
  family(["5", "9", "59th", "95th"], ["5", "9", "59th", "95th"]),
]

fn family(typed: [Str], plain: [Str]) -> List<Word> {
  List.filled_by(typed.size, at => Word { typed: typed[at], plain: plain[at] })
}

test "guesses are judged as the model judges them" (seed: u64) {
  var rng = random.new(seed)
  for _ in 0..20 {
    var guess = List<Word>(), title = List<Word>()
    for _ in 0..=rng.below(6) {
      words = families[rng.below(families.size)]
      (word, relative) = (words[rng.below(words.size)], words[rng.below(words.size)])
      if rng.below(5) > 0 { title.push(word) }
      if rng.below(5) > 0 {
        guess.push(if rng.below(2) == 0 { word } else { relative })
      }
    }

    // A title with no words has a rule of its own.
    if title.is_empty() { continue }
    expect names_match(as_typed(guess), as_typed(title)) == model_is_right(guess, title)
  }
}

fn as_typed(words: [Word]) -> Text { words.map(word => word.typed).join(" ") }

fn spelled(words: [Word], between: Str) -> List<Char> {
  var characters = List<Char>()
  for character in words.map(word => word.plain).join(between).chars { characters.push(character) }
  characters
}

fn model_is_right(guess: [Word], title: [Word]) -> Bool {
  for guess_from in 0..guess.size {
    for guess_to in guess_from + 1..=guess.size {
      for title_from in 0..title.size {
        for title_to in title_from + 1..=title.size {
          if guess_from > 0 and title_from > 0 { continue }
          if guess_to < guess.size and title_to < title.size { continue }
          (guessed, wanted) = (guess[guess_from..guess_to], title[title_from..title_to])
          if 2 * spelled(guessed, " ").size < spelled(guess, " ").size { continue }
          if 2 * spelled(wanted, " ").size < spelled(title, " ").size { continue }
          (first, second) = (spelled(guessed, ""), spelled(wanted, ""))
          if first.filter(it => it.is_digit()) != second.filter(it => it.is_digit()) { continue }
          if model_is_within(first, second, spelled(wanted, " ").size / 6) { return true }
        }
      }
    }
  }

  false
}

fn model_is_within(first: [Char], second: [Char], slips: Int) -> Bool {
  if first.is_empty() or second.is_empty() { return first.size + second.size <= slips }
  if first[0] == second[0] { return model_is_within(first[1..], second[1..], slips) }
  if slips == 0 { return false }
  model_is_within(first[1..], second, slips - 1)
    or model_is_within(first, second[1..], slips - 1)
    or model_is_within(first[1..], second[1..], slips - 1)
}
