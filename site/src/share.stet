// Hands a puzzle to a friend, by a link or on this device.
import browser
import icons { Icon }
import ./controls
import ./puzzle { Puzzle }

pub view Share(puzzle: Puzzle, on.name) {
  var page_address = "{window.location.origin}{window.location.pathname}"

  // The code goes in the fragment, which a browser never sends to a server.
  live code = puzzle.code()

  <div class="row">
    if puzzle.title.is_blank() {
      <p class="muted">"Your friend needs a name to guess."</p>
      <button class="primary" on.click={on.name()}>"Name the tune"</button>
    } else {
      <button class="primary" on.click={controls.copy_text("{@page_address}#{@code}")}>
        <Icon name={icons.link}/>"Copy the link"
      </button>
      <a class="button" href="#{@code}">"Let them play here"</a>
    }
  </div>
}
