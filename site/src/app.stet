import widgets/toasts
import ./commands
import ./game
import ./play_screen { PlayScreen }
import ./report_screen { ReportScreen }

view Page() {
  <main on.keydown={commands.press(event)}>
    if game.wash is some(wash) {
      if game.stage == :reporting { <ReportScreen wash={wash}/> } else { <PlayScreen wash={wash}/> }
    } else {
      <button class="primary" autofocus on.click={game.start()}>"Start the wash"</button>
    }
    <toasts.ToastList/>
  </main>
}
