import ./commands
import ./game
import ./play_screen { PlayScreen }
import ./presses
import ./report_screen { ReportScreen }
import ./taps
import ./welcome_screen { WelcomeScreen }

view Page() {
  <main on.keydown={commands.press(event)} on.pointerdown={pointer_down(event)}>
    if game.wash is some(wash) {
      if game.stage == :reporting { <ReportScreen wash={wash}/> } else { <PlayScreen wash={wash}/> }
    } else {
      <WelcomeScreen/>
    }
  </main>
}

fn pointer_down(event: PointerEvent) {
  presses.pointer_down(event)
  taps.other_pointer_down()
}
