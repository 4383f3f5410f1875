// The player's side of the page, with a tab for each thing that they do.
import widgets/tabs
import ./arrange { Arrange }
import ./composer { play_letter }
import ./controls { Masthead }
import ./listen { Listen }
import ./studio
import ./tune { fewest_notes }
import ./write { Write }
import ./your_set { YourSet }

table Tab | label: Str {
  listen  | "Listen"
  write   | "Write a tune"
  arrange | "Challenge a friend"
  set     | "Your set"
}

pub view Workshop() {
  var open_tab = Tab.listen

  <main class="dark" on.keydown={if @open_tab == :write { play_letter(event) }}>
    <Masthead>
      <tabs.Tabs
        id="workshop"
        aria-label="Steps"
        items={Tab.all}
        selected={@open_tab}
        on.select={@open_tab = value}
      >
        view label(tab) { {tab.label} }
      </tabs.Tabs>
    </Masthead>
    <tabs.Panel id="workshop">
      match (@open_tab, studio.weave) {
        (:write, _) => <Write on.done={@open_tab = :listen}/>
        (:set, _) => <YourSet on.open={@open_tab = :write}/>
        (_, none) => <TooShort on.write={@open_tab = :write}/>
        (:arrange, some(weave)) => <Arrange weave={weave} on.name={@open_tab = :write}/>
        (:listen, some(weave)) => <Listen
          weave={weave}
          destination={studio.destination}
          on.choose={studio.send_decoys(value)}
          on.reweave={studio.reweave()}
        />
      }
    </tabs.Panel>
  </main>
}

view TooShort(on.write) {
  <div class="empty">
    <p>"There’s nothing to hide yet. A tune needs at least {fewest_notes} notes."</p>
    <button class="primary" on.click={on.write()}>"Add some notes"</button>
  </div>
}
