import router
import site
import widgets/dialog
import widgets/toasts
import ./challenge { Challenge }
import ./editor
import ./link { code_in }
import ./player
import ./roll { MeasuredScroller, Scroller }
import ./saved_set
import ./saved_shelf
import ./scrolling { PageWatcher, ScrollEvents }
import ./speaker { Speaker, WebAudio }
import ./workshop { Workshop }
import ./your_set
import ./your_tunes

with Speaker = WebAudio {}, Scroller = MeasuredScroller {}, PageWatcher = ScrollEvents {}

// A loop hushes the speaker whenever it stops or changes, so only its own steps are played where a
// hush can reach them.
claim never uses Speaker.play except [player.play_step]

// All else that's heard is a note that the player has just played or picked.
claim never uses Speaker.play_aside except [editor.audition]

// Only the button that asks first removes a tune from the shelf, or from the set.
claim never uses saved_shelf.remove except [your_tunes.ask_to_remove]
claim never uses saved_set.remove except [your_set.ask_to_remove]

const config = site.Config { base: "./" }

view Page() {
  // A link to a puzzle has its code after the "#".
  fragment = router.fragment()
  code = code_in(fragment)

  if fragment.is_empty() { <Workshop/> } else { <Challenge key={code} code={code}/> }
  <dialog.ConfirmDialog/>
  <toasts.ToastList/>
}
