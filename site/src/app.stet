import ./game
import ./play_screen { PlayScreen }

view Page() {
  <main>
    if game.wash is some(wash) {
      <PlayScreen wash={wash}/>
    } else {
      <button class="primary" autofocus on.click={game.start()}>"Start the wash"</button>
    }
  </main>
}
