import icons { Icon }
import widgets/tooltips
import ./board { Board }
import ./keys
import ./plan
import ./summary_view { SummaryFigures }

view Page() {
  <div class="app" on.keydown={keys.press(event)}>
    <header class="top">
      <h1><Icon name={icons.headset}/>"Break Slots"</h1>
    </header>
    <main class="screen">
      if plan.is_unreadable {
        <p class="alert warning" role="alert">
          "The saved plan couldn't be read, so this is the sample desk."
        </p>
      }
      <SummaryFigures/>
      <Board/>
    </main>
    <tooltips.Tooltips/>
  </div>
}
