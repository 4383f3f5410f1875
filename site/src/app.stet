import widgets/toasts
import ./speaker { Speaker, WebAudio }
import ./workshop { Workshop }

with Speaker = WebAudio {}

view Page() {
  <div class="dark">
    <Workshop/>
    <toasts.ToastList/>
  </div>
}
