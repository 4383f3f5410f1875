import widgets/toasts
import ./speaker { Speaker, WebAudio }
import ./workshop { Workshop }

with Speaker = WebAudio {}

view Page() {
  <Workshop/>
  <toasts.ToastList/>
}
