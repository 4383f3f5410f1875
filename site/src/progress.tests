import ./helpers { three_songs }

fn after(moves: [Move]) -> Progress {
  var progress = Progress()
  for move in moves { progress.play(progress.place(), move, three_songs()) }
  progress
}

fn guess(name: Str, time: Int) -> Move { :guess(Guess { name, time }) }

test "each round's guesses are judged by its own tune's name" {
  progress = after([
    guess("Ode to Joy", 1000), guess("Frère Jacques", 2000), :go_on, guess("Frère Jacques", 3000),
    guess("Ode to Joy", 4000),
  ])
  expect progress.passed.map(round => (round.misses.size, round.outcome)) == [(1, :solved(2000))]
  expect progress.current.misses.size == 1 and progress.current.outcome == :solved(4000)
}

test "a round can't be skipped, and nothing follows the last" {
  expect after([:go_on]) == Progress()
  all: List<Move> = [:give_up(1), :go_on, :give_up(2), :go_on, :give_up(3), :go_on]
  expect after(all).passed.size == 3 and after(all + all) == after(all)
}

test "a move from a round that's been left, or from before starting over, does nothing" {
  move = each(guess("Ode to Joy", 5), :give_up(5), :count_as_right, :go_on)
  var progress = after([:give_up(1), :go_on, guess("Yesterday", 2), :give_up(3)])
  if each(false, true) { progress.start_over() }
  before = copy progress
  progress.play(Place {}, move, three_songs())
  expect progress == before
}
