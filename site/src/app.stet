import icons { Icon }
import widgets/tabs
import widgets/toasts
import widgets/tooltips
import ./board_screen { BoardScreen }
import ./calls_screen { CallsScreen }
import ./cards_screen { CardsScreen }
import ./keys
import ./navigation { Screen }
import ./plan
import ./plan_menu { PlanMenu, download_unreadable }
import ./team_screen { TeamScreen }

view Page() {
  <div class="app" on.keydown={keys.press(event)}>
    <header class="top">
      <h1><Icon name={icons.headset}/>"Break Slots"</h1>
      <tabs.Tabs
        id="screens"
        aria-label="Screens"
        items={Screen.all}
        selected={navigation.screen}
        on.select={navigation.go_to(value)}
      >
        view label(screen) { {screen.label} }
      </tabs.Tabs>
      <div class="row end"><UndoButtons/><PlanMenu/></div>
    </header>
    <main>
      if plan.is_unreadable { <UnreadablePlan/> }
      <tabs.Panel id="screens" class="screen">
        match navigation.screen {
          :board if plan.current.lines.is_empty() => <FirstSteps/>
          :board => <BoardScreen/>
          :cards => <CardsScreen/>
          :team => <TeamScreen/>
          :calls => <CallsScreen/>
        }
      </tabs.Panel>
    </main>
    <toasts.ToastList/>
    <tooltips.Tooltips/>
  </div>
}

view UnreadablePlan() {
  <div class="alert warning unreadable" role="alert">
    <p>
      if plan.is_untouched {
        "The saved plan couldn't be read, so this is the sample desk."
      } else {
        "Another tab saved a plan that couldn't be read, so this is the one from before."
      }
      " A change here replaces the saved plan."
    </p>
    <button on.click={if plan.saved_text() is some(text) { download_unreadable(text) }}>
      "Download the unreadable plan"
    </button>
  </div>
}

view UndoButtons() {
  <button
    class="ghost icon"
    aria-label="Undo"
    data-tip="Undo"
    disabled={not plan.can_undo}
    on.click={plan.step_back()}
  >
    <Icon name={icons.undo_2}/>
  </button>
  <button
    class="ghost icon"
    aria-label="Redo"
    data-tip="Redo"
    disabled={not plan.can_redo}
    on.click={plan.step_forward()}
  >
    <Icon name={icons.redo_2}/>
  </button>
}

view FirstSteps() {
  <div class="empty">
    <h2>"Set up your desk"</h2>
    <p>"Add a phone line and its calls, and then your agents. Their breaks will appear here."</p>
    <button class="primary" on.click={navigation.go_to(:calls)}>"Begin with the calls"</button>
  </div>
}
