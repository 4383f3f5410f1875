import router
import site
import widgets/toasts
import ./challenge { Challenge }
import ./editor
import ./player
import ./speaker { Speaker, WebAudio }
import ./workshop { Workshop }

with Speaker = WebAudio {}

// All that's heard is a step of a weave, or a note that the player has just played or picked.
claim never uses Speaker.play except [player.play_step, editor.audition]

const config = site.Config { base: "./" }

view Page() {
  // A link to a puzzle has its code after the "#".
  code = router.fragment()

  if code.is_empty() { <Workshop/> } else { <Challenge key={code} code={code}/> }
  <toasts.ToastList/>
}
