import router
import site
import widgets/toasts
import ./challenge { Challenge }
import ./speaker { Speaker, WebAudio }
import ./workshop { Workshop }

with Speaker = WebAudio {}

const config = site.Config { base: "./" }

view Page() {
  // A link to a puzzle has its code after the "#".
  code = router.fragment()

  if code.is_empty() { <Workshop/> } else { <Challenge key={code} code={code}/> }
  <toasts.ToastList/>
}
