import icons { Icon }
import ./board { Board }
import ./summary_view { SummaryFigures }

view Page() {
  <div class="app">
    <header class="top">
      <h1><Icon name={icons.headset}/>"Break Slots"</h1>
    </header>
    <main class="screen">
      <SummaryFigures/>
      <Board/>
    </main>
  </div>
}
