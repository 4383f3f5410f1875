// What a round scores, and what the rounds of a set come to.
import ./plan { Plan }
import ./puzzle { Puzzle }
import ./round { Outcome, Round }
import ./tenths { Tenths, seconds_text, whole_tenths }

pub const give_up_seconds = 30

spec fn due(round: Round, outcome: Outcome, plan: Plan) -> Int {
  time = match outcome {
    :solved(at) => at
    :gave_up(at) => max(at, 1000 * plan.seconds) + 30_000
  }

  (time + 5000 * round.misses.size) / 100
}

pub fn score_of(round: Round, outcome: Outcome, plan: Plan) -> Tenths {
  claim Int(result) == due(round, outcome, plan)

  time = match outcome {
    :solved(at) => at
    :gave_up(at) => max(at, plan.time_at(100)) + give_up_seconds * 1000
  }

  whole_tenths(round.with_penalties(time))
}

// Giving up at once is no way to a good score: it's worse than finding the tune at any point of its
// reveal, and than finding it by the same time.
pub proof fn giving_up_never_pays(round: Round, plan: Plan, gave_up: Size, found: Size) {
  require found <= max(gave_up, 1000 * plan.seconds)
  claim score_of(round, :solved(found), plan) < score_of(round, :gave_up(gave_up), plan)
}

pub data Line { title: Text, is_found: Bool, wrong_guesses: Int, score: Tenths }

pub type Scores { pub readonly lines: List<Line>, pub readonly total: Tenths }
  claim @total == @lines.sum(line => line.score)

// Scores the first rounds of a set, all of which have ended.
pub fn Scores.new(puzzles: [Puzzle], rounds: [Round]) -> Scores {
  require rounds.size <= puzzles.size
  claim result.lines.size == rounds.size
  claim every at, line in result.lines {
    rounds[at].outcome is some(outcome)
      and line.title == puzzles[at].title
      and line.is_found == (outcome is :solved(_))
      and line.wrong_guesses == rounds[at].misses.size
      and Int(line.score) == due(rounds[at], outcome, puzzles[at].plan)
  }

  var lines = List<Line>()
  for at, round in rounds {
    outcome = round.outcome else panic("a round is scored once it has ended")
    lines.push(Line {
      title: puzzles[at].title,
      is_found: outcome is :solved(_),
      wrong_guesses: round.misses.size,
      score: score_of(round, outcome, puzzles[at].plan),
    })
  }

  total = lines.sum(line => line.score)
  Scores { lines, total }
}

pub fn Scores.found(self) -> Int { @lines.count(line => line.is_found) }

pub fn describe_lead(total: Tenths, to_beat: Tenths) -> Text {
  gap = seconds_text(max(total, to_beat) - min(total, to_beat))
  if total < to_beat { return "You’re {gap} seconds ahead." }
  if total > to_beat { "You’re {gap} seconds behind." } else { "It’s a tie." }
}
