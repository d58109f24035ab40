import ./commands
import ./game
import ./play_screen { PlayScreen }
import ./presses
import ./report_screen { ReportScreen }
import ./taps
import ./welcome_screen { WelcomeScreen }

view Page() {
  <main on.keydown={commands.press(event)} on.pointerdown={pointer_down(event)}>
    match (game.stage, game.wash) {
      (:playing | :paused, some(wash)) => <PlayScreen wash={wash}/>
      (:reporting, some(wash)) => <ReportScreen wash={wash}/>
      (:welcome, _) | (_, none) => <WelcomeScreen/>
    }
  </main>
}

fn pointer_down(event: PointerEvent) {
  presses.pointer_down(event)
  taps.other_pointer_down()
}
