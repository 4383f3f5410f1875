import ./helpers { tenths_in, three_songs }
import ./round { Guess }
import ./tenths { clock_text }

fn after_misses(count: Int) -> Round {
  var round = Round()
  for _ in 0..count {
    round.guess(Guess { name: "Yankee Doodle", time: 0 }, "Tune")
  }

  round
}

fn found(time: Int, misses: Int = 0) -> Round {
  var round = after_misses(misses)
  round.guess(Guess { name: "Tune", time }, "Tune")
  round
}

fn given_up(time: Int, misses: Int = 0) -> Round {
  var round = after_misses(misses)
  round.give_up(time)
  round
}

test "each score is cut to a tenth before it's added to the total" {
  scores =
    Scores(three_songs(), [found(12_390, misses: 1), given_up(8000, misses: 1), found(65_490)])
  expect scores.lines.map(line => clock_text(line.score)) == ["0:17.3", "0:55.0", "1:05.4"]
  expect clock_text(scores.total) == "2:17.7" and scores.found() == 2
}

test "giving up scores the longer of the listening and the reveal, and 30 seconds" {
  (time, score) = each((0, 750), (45_000, 750), (45_099, 750), (45_100, 751), (3_600_000, 36_300))
  expect Scores(three_songs(), [given_up(time)]).total == Tenths(score)
}

test "a score's text shows every tenth of it" (score: u32) {
  expect tenths_in(clock_text(Tenths(score))) == Int(score)
}

expect Scores(three_songs(), []).total == 0
expect describe_lead(907, 1377) == "You’re 47.0 seconds ahead."
expect describe_lead(1378, 1377) == "You’re 0.1 seconds behind."
expect describe_lead(1377, 1377) == "It’s a tie."
