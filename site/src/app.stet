import icons { Icon }
import widgets/toasts
import widgets/tooltips
import ./board_screen { BoardScreen }
import ./keys
import ./plan

view Page() {
  <div class="app" on.keydown={keys.press(event)}>
    <header class="top">
      <h1><Icon name={icons.headset}/>"Break Slots"</h1>
      <div class="row end"><UndoButtons/></div>
    </header>
    <main class="screen">
      if plan.is_unreadable {
        <p class="alert warning" role="alert">
          "The saved plan couldn't be read, so this is the sample desk."
        </p>
      }
      <BoardScreen/>
    </main>
    <toasts.ToastList/>
    <tooltips.Tooltips/>
  </div>
}

view UndoButtons() {
  <button
    class="ghost icon"
    aria-label="Undo"
    data-tip="Undo"
    disabled={not plan.can_undo}
    on.click={plan.step_back()}
  >
    <Icon name={icons.undo_2}/>
  </button>
  <button
    class="ghost icon"
    aria-label="Redo"
    data-tip="Redo"
    disabled={not plan.can_redo}
    on.click={plan.step_forward()}
  >
    <Icon name={icons.redo_2}/>
  </button>
}
