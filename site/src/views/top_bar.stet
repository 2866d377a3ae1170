import icons { Icon }
import widgets/menus
import ../rules/examples { Example }
import ../rules/results { Results }
import ../rules/units { Unit }
import ../state
import ./replacing { replace_plan }
import ./sharing { ShareButton }

pub view TopBar() {
  <header class="top-bar">
    <img src="/icon.svg" alt="" width="40" height="40"/>
    <hgroup>
      <h1>"Race Splits With Hills"</h1>
      <p>"Keep the effort even, and let the pace follow the ground."</p>
    </hgroup>
    <div class="tools">
      <button
        class="ghost icon"
        aria-label="Undo"
        data-tip="Undo"
        disabled={not state.can_undo}
        on.click={state.step_back()}
      >
        <Icon name={icons.undo_2}/>
      </button>
      <button
        class="ghost icon"
        aria-label="Redo"
        data-tip="Redo"
        disabled={not state.can_redo}
        on.click={state.step_forward()}
      >
        <Icon name={icons.redo_2}/>
      </button>
      <ShareButton/>
      <menus.Menu class="ghost">
        view label() { "Examples" <Icon name={icons.chevron_down}/> }
        for example in Example.all {
          <menus.MenuItem on.click={open_example(example)}>{example.label}</menus.MenuItem>
        }
      </menus.Menu>
      <div class="segmented" role="group" aria-label="Units">
        for unit in Unit.all {
          <button aria-pressed={state.unit == unit} on.click={state.change(it => it.unit = unit)}>
            {unit.name}
          </button>
        }
      </div>
      <button
        class="primary"
        disabled={not state.results.has_band()}
        on.click={print_band(state.results)}
      >
        <Icon name={icons.printer}/><span>"Print"<span class="wide-only">" wristband"</span></span>
      </button>
    </div>
  </header>
}

action open_example(example: Example) {
  restart if running

  await replace_plan(example.plan(), "Open this example?")
}

pub fn print_band(shown: Results) {
  claim before Window.print() { shown.verdict is :within_reach }
  claim if shown.verdict is :within_reach { Window.print called }

  if shown.has_band() { Window.print() }
}
