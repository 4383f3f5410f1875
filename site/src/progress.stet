// How far a friend has got in a set.
import json { Json }
import ./playhead { Playhead }
import ./puzzle { Puzzle }
import ./round { Guess, Round }

// A round of one attempt at a set. "Start over" begins the next attempt.
pub data Place { attempt: Int = 0, round: Size = 0 }
Place is Json

// How far the latest round has been listened to. `time` and `top` are as in a Playhead.
pub data Listening { place: Place = Place {}, time: Int = 0, top: Int = 0 }
Listening is Json

pub fn Listening.playhead_in(self, place: Place) -> Playhead {
  if place == @place { Playhead { time: @time, top: @top } } else { Playhead {} }
}

pub fn Listening.reach(edit self, place: Place, playhead: Playhead) {
  spec before = old @playhead_in(place)
  claim @playhead_in(place).time == max(playhead.time, before.time)

  // The place in the loop goes with the clock that's further on, or else with the later press.
  claim @playhead_in(place)
    == if playhead.time > before.time
        or (playhead.time == before.time and playhead.top > before.top) {
          playhead
        } else {
          before
        }

  later = max(playhead, @playhead_in(place))
  self = Listening { place, time: later.time, top: later.top }
}

pub type Move = guess(Guess) | give_up(time: Int) | count_as_right | go_on

pub fn Move.no_sooner_than(self, listened: Int) -> Move {
  match self {
    :guess(guess) => :guess(Guess { ..guess, time: max(guess.time, listened) })
    :give_up(time) => :give_up(max(time, listened))
    :count_as_right | :go_on => self
  }
}

// `passed` has the rounds that the friend has gone on from.
pub type Progress {
  pub readonly attempt: Int = 0,
  pub readonly passed: List<Round> = [],
  pub readonly current: Round = Round(),
}
  claim every round in @passed { round.outcome is not none }

pub Progress is Json

pub fn Progress.new() -> Progress { Progress {} }

pub fn Progress.place(self) -> Place { Place { attempt: @attempt, round: @passed.size } }

spec fn rounds_of(progress: Progress) -> [Round] { progress.passed + [progress.current] }

// No wrong guess has gone, and a round that had ended is just as it was.
spec fn keeps(before: Round, after: Round) -> Bool {
  before.misses.size <= after.misses.size
    and after.misses[..before.misses.size] == before.misses
    and (before.outcome is none or after == before)
}

// `place` is the round that the friend was looking at, which another tab may since have left.
pub fn Progress.play(edit self, place: Place, move: Move, puzzles: [Puzzle]) {
  spec before = old self
  claim @attempt == before.attempt
  claim if place != before.place() { self == before }

  // Only "Count it as right" takes anything back, and only in the round that's being shown.
  claim rounds_of(before).size <= rounds_of(self).size
  claim every at, round in rounds_of(before) {
    keeps(round, rounds_of(self)[at]) or (move is :count_as_right and at == before.passed.size)
  }

  // The friend goes on just when they ask to from a round that has ended, and to a fresh one.
  claim if move is :go_on
      and place == before.place()
      and place.round < puzzles.size
      and before.current.outcome is not none {
    @passed == before.passed + [before.current] and @current == Round()
  } else {
    @passed == before.passed
  }

  // In the round that's being played, a guess or giving up always counts, and the right name is
  // that round's own.
  claim if place == before.place()
      and place.round < puzzles.size
      and before.current.outcome is none {
    match move {
      :guess(guess) if not guess.name.is_blank() => @current.outcome == :solved(guess.time)
        or (guess.name != puzzles[place.round].title
          and @current.misses == before.current.misses + [guess])
      :give_up(time) => @current.outcome == :gave_up(time)
      else => @current == before.current
    }
  }

  if place != @place() { return }
  puzzle = puzzles.get(place.round) else return
  match move {
    :guess(guess) => @current.guess(guess, puzzle.title)
    :give_up(time) => @current.give_up(time)
    :count_as_right => @current.accept_last_miss()
    :go_on => if @current.outcome is not none { @passed.push(replace(edit @current, Round())) }
  }
}

pub fn Progress.start_over(edit self) {
  claim @attempt > old @attempt and @passed.is_empty() and @current == Round()

  self = Progress { attempt: @attempt + 1 }
}
