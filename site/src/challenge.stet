// The friend's side of the page, which a link opens.
import ./controls { Masthead }
import ./game { Game }
import ./puzzle { Puzzle }
import ./result { Result }
import ./round { Round }
import ./score { score_of }
import ./set_challenge { SetChallenge }
import ./set_link { SetLink }
import ./tenths { clock_text }

pub view Challenge(code: Str) {
  live opened = Puzzle.from_code(code)
  live opened_set = SetLink.from_code(code)

  <main class="dark">
    <Masthead><a href="./">"Hide a tune of your own"</a></Masthead>
    if @opened is some(puzzle) {
      <SingleTune puzzle={puzzle}/>
    } else if @opened_set is some(link) {
      <SetChallenge link={link}/>
    } else {
      <div class="empty">
        <h2>"This link has come unraveled."</h2>
        <p>"Part of it may have been cut off. Ask your friend to send it again."</p>
      </div>
    }
  </main>
}

view SingleTune(puzzle: Puzzle) {
  var round = Round()

  if @round.outcome is some(outcome) {
    <Result puzzle={puzzle} round={@round} outcome={outcome} on.accept={@round.accept_last_miss()}>
      if outcome is :solved(_) {
        time = clock_text(score_of(@round, outcome, puzzle.plan))
        <div class="row">
          <p class="clock">{time}</p>
          <button
            class="small end"
            on.click={controls.copy_text("I found your hidden tune in {time}.")}
          >
            "Copy my time"
          </button>
        </div>
      }
    </Result>
  } else {
    <Game
      puzzle={puzzle}
      round={@round}
      on.guess={@round.guess(value, puzzle.title)}
      on.give_up={@round.give_up(value)}
    />
  }
}
