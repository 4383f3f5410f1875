// The tunes that a player has gathered, to send in one link.
import json { Json }
import ./puzzle { Puzzle }

// A set can be sent once it has this many.
pub const fewest_tunes = 2
pub const most_tunes = 10

pub type TuneSet { pub readonly puzzles: List<Puzzle> = [] }
  claim @puzzles.size <= 10

  // No two have the same name, so a name picks out a tune however another tab has moved them.
  // allow(slow-guard): there are ten at most.
  claim every later in 0..@puzzles.size {
    every earlier in 0..later { @puzzles[earlier].title != @puzzles[later].title }
  }

pub TuneSet is Json

pub fn TuneSet.new() -> TuneSet { TuneSet {} }

pub type Addition = added | replaced | name_is_taken | full

pub fn TuneSet.add(edit self, puzzle: Puzzle, may_replace: Bool) -> Addition {
  spec before = old @puzzles
  spec is_taken = any other in before { other.title == puzzle.title }
  claim result
    == if is_taken {
      if may_replace { :replaced } else { :name_is_taken }
    } else if before.size < 10 {
      :added
    } else {
      :full
    }

  claim match result {
    :added => @puzzles == before + [puzzle]
    :replaced => @puzzles.size == before.size and every at, other in before {
      @puzzles[at] == if other.title == puzzle.title { puzzle } else { other }
    }
    :name_is_taken | :full => @puzzles == before
  }

  if @find(puzzle.title) is some(at) {
    if not may_replace { return :name_is_taken }
    @puzzles[at] = puzzle
    return :replaced
  }

  if @puzzles.size == most_tunes { return :full }
  @puzzles.push(puzzle)
  :added
}

// Puts a tune at another place, or last if the set has since become shorter than that.
pub fn TuneSet.move(edit self, title: Str, to: Size) {
  spec before = old @puzzles
  claim @puzzles.size == before.size
  claim if not before.any(puzzle => puzzle.title == title) { @puzzles == before }
  claim every from, puzzle in before {
    if puzzle.title == title {
      @puzzles[min(to, before.size - 1)] == puzzle
        and @puzzles.without(min(to, before.size - 1)) == before.without(from)
    }
  }

  puzzle = @puzzles.remove(@find(title) else return)
  @puzzles.insert(min(to, @puzzles.size), puzzle)
}

pub fn TuneSet.remove(edit self, title: Str) {
  spec before = old @puzzles
  claim if not before.any(puzzle => puzzle.title == title) { @puzzles == before }
  claim every at, puzzle in before {
    if puzzle.title == title { @puzzles == before.without(at) }
  }

  _ = @puzzles.remove(@find(title) else return)
}

fn TuneSet.find(self, title: Str) -> Size? { @puzzles.find_where(puzzle => puzzle.title == title) }
