// Small controls that several screens share.
import icons { Icon }
import widgets/toasts

pub view PlayButton(is_playing: Bool, ...button) {
  <button
    type="button"
    class="primary round"
    aria-label={if is_playing { "Pause" } else { "Play" }}
    ...
  >
    <Icon name={if is_playing { icons.pause } else { icons.play }}/>
  </button>
}

pub view Masthead(children: view()) {
  <header class="masthead">
    <h1>"Hide a " <em>"Tune"</em> " in Plain Hearing"</h1>
    children()
  </header>
}

// One button of a segmented group.
pub view Choice(name: Str, is_chosen: Bool, ...button) {
  <button type="button" class="small" aria-pressed={is_chosen} ...>{name}</button>
}

pub action copy_text(text: Text) {
  restart if running

  if await Clipboard.write(text) {
    toasts.show("Copied. Now send it to your friend.", kind: :success)
  } else {
    toasts.show(
      "This browser wouldn’t copy it, so copy it by hand: {text}",
      kind: :error,
      duration: 0s,
    )
  }
}
