// What each round of a set scores, and what those come to. Scores are in tenths of a second.
import ./plan { Plan, clock_text, seconds_text }
import ./puzzle { Puzzle }
import ./round { Outcome, Round }

pub const give_up_seconds = 30

spec fn due(round: Round, outcome: Outcome, plan: Plan) -> Int {
  time = match outcome {
    :solved(at) => at
    :gave_up(at) => max(at, 1000 * plan.seconds) + 30_000
  }

  (time + 5000 * round.misses.size) / 100
}

pub fn score_of(round: Round, outcome: Outcome, plan: Plan) -> Int {
  claim result == due(round, outcome, plan)

  time = match outcome {
    :solved(at) => at
    :gave_up(at) => max(at, plan.time_at(100)) + give_up_seconds * 1000
  }

  round.with_penalties(time) / 100
}

// Giving up at once is no way to a good score: it's worse than finding the tune at any point of its
// reveal, and than finding it by the same time.
pub proof fn giving_up_never_pays(round: Round, plan: Plan, gave_up: Size, found: Size) {
  require found <= max(gave_up, 1000 * plan.seconds)
  claim score_of(round, :solved(found), plan) < score_of(round, :gave_up(gave_up), plan)
}

pub data Line { title: Text, is_found: Bool, wrong_guesses: Int, score: Int }

pub type Scores { pub readonly lines: List<Line>, pub readonly total: Int }
  claim @total == @lines.sum(line => line.score)

// Scores the first rounds of a set, all of which have ended.
pub fn Scores.new(puzzles: [Puzzle], rounds: [Round]) -> Scores {
  require rounds.size <= puzzles.size
  claim result.lines.size == rounds.size
  claim every at, line in result.lines {
    rounds[at].outcome is some(outcome)
      and line.title == puzzles[at].title
      and line.is_found == (outcome is :solved(_))
      and line.wrong_guesses == rounds[at].misses.size
      and line.score == due(rounds[at], outcome, puzzles[at].plan)
  }

  var lines = List<Line>()
  for at, round in rounds {
    outcome = round.outcome else panic("a round is scored once it has ended")
    lines.push(Line {
      title: puzzles[at].title,
      is_found: outcome is :solved(_),
      wrong_guesses: round.misses.size,
      score: score_of(round, outcome, puzzles[at].plan),
    })
  }

  total = lines.sum(line => line.score)
  Scores { lines, total }
}

pub fn Scores.found(self) -> Int { @lines.count(line => line.is_found) }

pub fn score_text(score: Int) -> Text { clock_text(100 * score) }

pub fn describe_lead(total: Int, to_beat: Int) -> Text {
  gap = seconds_text(100 * (total - to_beat).abs())
  if total < to_beat { return "You’re {gap} seconds ahead." }
  if total > to_beat { "You’re {gap} seconds behind." } else { "It’s a tie." }
}
