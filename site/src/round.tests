import ./songbook { Song }

expect slips_between("kitten", "sitting") == 3 and slips_between("sitting", "kitten") == 3
expect slips_between("", "lamb") == 4 and slips_between("lamb", "lamb") == 0

expect names_match("frere jaques", "Frère Jacques")
expect names_match("twinkle twinkle", "Twinkle, Twinkle, Little Star")
expect names_match("Happy birthday to you!", "Happy Birthday")
expect names_match("old mcdonald", "Old MacDonald")
expect names_match("when the saints", "When the Saints Go Marching In")
expect names_match("КАЛИНКА", "Калинка")
expect not names_match("little", "Mary Had a Little Lamb")
expect not names_match("Yelp", "Help")
expect names_match("🎂", "🎂") and not names_match("?", "🎂")

// A name may be misspelled, cut short and added to, all at once.
expect names_match("Old McDonald had a farm", "Old MacDonald")
expect names_match("Oh when the saints", "When the Saints Go Marching In")
expect names_match("when the saints come marching in", "When the Saints Go Marching In")
expect names_match("twinkle twinkel", "Twinkle, Twinkle, Little Star")
expect names_match("twinkle,twinkle", "Twinkle, Twinkle, Little Star")
expect names_match("happy birthdy to you", "Happy Birthday")

// These name other tunes, or too little of this one.
expect not names_match("Symphony No. 9", "Symphony No. 5")
expect not names_match("Beethoven's 9th", "Beethoven's 5th")
expect not names_match("Let It Go", "Let It Be")
expect not names_match("Star Trek", "Star Wars")
expect not names_match("Hey Joe", "Hey Jude")
expect not names_match("night", "Silent Night")

test "no song's name is taken for another's" (guessed: Song, wanted: Song) {
  expect names_match(guessed.title, wanted.title) == (guessed == wanted)
}

test "each miss adds five seconds, but a blank guess or an accepted one adds none" {
  var round = Round()
  for at, name in ["Greensleeves", " ", "Brother John"] {
    round.guess(Guess { name, time: 1000 * (at + 1) }, "Frère Jacques")
  }

  expect round.outcome is none and round.with_penalties(3000) == 13_000
  round.give_up(9000)
  round.accept_last_miss()
  round.accept_last_miss()
  expect round.outcome == :solved(3000) and round.with_penalties(3000) == 8000
}
