// The end of a set: each round's score, and their total.
import fields
import extra/data_table
import ./controls
import ./link { link_to }
import ./tenths { clock_text }
import ./score { Scores, describe_lead }
import ./set_link { SetLink }

data Row { number: Int, title: Text, is_found: Text, wrong_guesses: Int, score: Text }
Row is fields.Fields

const columns: List<data_table.Column> = [
  data_table.column("title", "Tune", sortable: false),
  data_table.column("is_found", "Found", sortable: false),
  data_table.column("wrong_guesses", "Wrong guesses", sortable: false, numeric: true),
  data_table.column("score", "Score", sortable: false, numeric: true),
]

pub view Scoreboard(link: SetLink, scores: Scores) {
  live rows = List.filled_by(scores.lines.size, at => {
    line = scores.lines[at]
    Row {
      number: at,
      title: line.title,
      is_found: if line.is_found { "Yes" } else { "No" },
      wrong_guesses: line.wrong_guesses,
      score: clock_text(line.score),
    }
  })

  live table = data_table.table(@rows, row => "{row.number}", columns)

  fn copy_result() {
    code = SetLink { ..link, to_beat: scores.total }.code()
    controls.copy_text(
      "I found {scores.found()} of {scores.lines.size} hidden tunes, and scored {clock_text(scores.total)}. Can you beat it? {link_to(code)}"
    )
  }

  <section class="panel scoreboard">
    <h2>"You found {scores.found()} of {scores.lines.size} hidden tunes."</h2>
    <data_table.Table table={@table} label="Scoreboard" cards={false}/>
    <div class="row spread total">
      <h3>"Total"</h3>
      <p class="clock">{clock_text(scores.total)}</p>
    </div>
    <div class="row">
      if link.to_beat is some(score) { <p class="lead">{describe_lead(scores.total, score)}</p> }
      <button class="primary end" on.click={copy_result()}>"Copy my result"</button>
    </div>
  </section>
}
