// The main screen, with the day's figures and tools above the board.
import icons { Icon }
import widgets/toasts
import ./board { Board }
import ./change_list { ChangeList }
import ./erlang { Volume }
import ./hand
import ./now_view { NowBar, QueueWarning }
import ./plan
import ./report { Report }
import ./risk_panel { RiskPanel }
import ./rules_form { RulesForm }
import ./suggest { suggest_breaks }
import ./summary_view { LeftOutNote, SummaryFigures }

const volumes: List<Volume> = [80, 90, 100, 110, 120, 130, 150]

pub view BoardScreen() {
  var is_editing_rules = false

  <div class="toolbar">
    <div class="headline"><SummaryFigures/><LeftOutNote/></div>
    <div class="row">
      <select
        aria-label="Call volume"
        value={plan.current.volume}
        on.change={plan.change(it => it.volume = value)}
      >
        for volume in volumes_with(plan.current.volume) {
          <option value={volume}>{volume_label(volume)}</option>
        }
      </select>
      <button on.click={@is_editing_rules = true}>
        <Icon name={icons.sliders_horizontal}/>"Rules"
      </button>
      <button class="primary" on.click={apply_suggestion()}>
        <Icon name={icons.wand_sparkles}/>"Suggest breaks"
      </button>
    </div>
  </div>
  <div class="workspace">
    <div class="stack">
      <NowBar/>
      <QueueWarning/>
      <ChangeList/>
      <p class="hint">
        <Icon name={icons.pointer}/>
        "Click or drag any break "
        if plan.current.now is not none { "that hasn't begun " }
        "to see the waiting it would cause at every other time."
        if plan.is_untouched { " This is a sample desk, and the Plan menu starts your own." }
      </p>
      <Board/>
    </div>
    <RiskPanel/>
  </div>
  if @is_editing_rules { <RulesForm on.close={@is_editing_rules = false}/> }
}

// An opened file may have a volume that isn't one of the usual ones.
fn volumes_with(chosen: Volume) -> List<Volume> {
  claim result.has(chosen)

  if volumes.has(chosen) { volumes } else { (volumes + [chosen]).sorted() }
}

fn volume_label(volume: Volume) -> Text {
  if volume == 100 { return "Calls as forecast" }
  if volume > 100 { "{volume - 100}% more calls" } else { "{100 - volume}% fewer calls" }
}

fn apply_suggestion() {
  hand.let_go()
  suggestion = suggest_breaks(plan.current)
  told = Report(plan.current, suggestion)
  plan.set(suggestion)
  if not told.listed_moves.is_empty() { change_list.show(:moves(told.listed_moves)) }
  toasts.show(told.news, kind: if told.has_moves { :success } else { :info })
  for warning in told.warnings { toasts.show(warning, kind: :warning, duration: 15s) }
}
