import widgets/dialog
import widgets/shortcuts
import ./commands
import ./game

pub view PauseDialog() {
  <dialog.Dialog aria-label="Paused" on.close={game.resume()}>
    <div class="stack">
      <h2>"Paused"</h2>
      <p>"The clock has stopped, and the lid is on the basket."</p>
      <div class="stack keys">
        <p>"The arrow keys go from sock to sock, and Enter or Space picks one up."</p>
        <shortcuts.Sheet commands={commands.all}/>
      </div>
      <div class="row">
        <button class="primary" autofocus on.click={game.resume()}>"Keep looking"</button>
        <button on.click={game.start_over()}>"Start over"</button>
        if game.wash?.practicing is not none {
          <button on.click={game.stop_practicing()}>"Stop practicing"</button>
        }
      </div>
    </div>
  </dialog.Dialog>
}
