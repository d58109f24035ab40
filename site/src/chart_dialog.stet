import icons { Icon }
import widgets/dialog
import ./chart_view { EyeChart }
import ./game

pub view ChartDialog(on.close) {
  <dialog.Dialog class="eye-chart" aria-label="Your eye chart" on.close={on.close()}>
    <button class="icon" aria-label="Close" autofocus on.click={on.close()}>
      <Icon name={icons.x}/>
    </button>
    <EyeChart chart={game.history.chart} on.practice={game.start(practicing: value.feature)}/>
  </dialog.Dialog>
}
