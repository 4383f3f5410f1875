// Small controls that several screens share.
import icons { Icon }

pub view PlayButton(is_playing: Bool, ...button) {
  <button
    type="button"
    class="primary round"
    aria-label={if is_playing { "Pause" } else { "Play" }}
    ...
  >
    <Icon name={if is_playing { icons.pause } else { icons.play }}/>
  </button>
}

pub view Masthead(children: view()) {
  <header class="masthead">
    <h1>"Hide a " <em>"Tune"</em> " in Plain Hearing"</h1>
    children()
  </header>
}
