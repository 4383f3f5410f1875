import widgets/toasts
import ./listen { Listen }
import ./separation { Destination }
import ./songbook { Song }
import ./speaker { Speaker, WebAudio }
import ./weave { Weave }

with Speaker = WebAudio {}

var destination = Destination {}

view Page() {
  <main class="dark">
    <header class="masthead"><h1>"Hide a " <em>"Tune"</em> " in Plain Hearing"</h1></header>
    <Listen
      weave={Weave(Song.jacques.tune(), 1)}
      destination={@destination}
      on.choose={@destination = value}
    />
    <toasts.ToastList/>
  </main>
}
