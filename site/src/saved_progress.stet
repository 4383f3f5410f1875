// A friend's progress in one set, which the browser keeps and all of its tabs share.
import storage
import ./playhead { Playhead }
import ./progress { Listening, Move, Place, Progress }
import ./set_link { SetLink }

pub helper saved_progress(link: SetLink) {
  live id = link.progress_id()

  live rounds =
    storage.slot("hidden-tune-rounds/{@id}", Progress(), area: :unsent, shows_notice: false)

  // A tab that's playing saves this several times a second, and a browser has no lock on a slot. In
  // the same slot as the rounds, that could erase a guess that another tab had only just saved.
  live listening =
    storage.slot("hidden-tune-listening/{@id}", Listening {}, area: :unsent, shows_notice: false)

  pub live progress = @rounds.value
  pub live listened = @listening.value.playhead_in(@progress.place())
  pub live has_failed = @rounds.has_failed or @listening.has_failed

  pub fn listen(place: Place, playhead: Playhead) {
    @rounds.read_again()
    if place == @progress.place() and playhead > @listened {
      @listening.change(it => it.reach(place, playhead))
    }
  }

  pub fn play(place: Place, move: Move) {
    // Another tab may have listened further than this one has shown.
    @listening.read_again()
    timed = move.no_sooner_than(@listening.value.playhead_in(place).time)
    puzzles = link.puzzles
    @rounds.change(it => it.play(place, timed, puzzles))
  }

  pub fn start_over() {
    @rounds.change(it => it.start_over())
    @listening.set(Listening { place: @progress.place() })
  }
}
