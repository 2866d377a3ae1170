import widgets/dialog
import widgets/shortcuts { Command }
import widgets/toasts
import widgets/tooltips
import ./chart/chart { Chart }
import ./state
import ./views/checkpoints_table { CheckpointsTable }
import ./views/editors { Editors }
import ./views/notice { Notice }
import ./views/race_form { RaceForm }
import ./views/splits_table { SplitsTable }
import ./views/summary { Summary }
import ./views/top_bar { TopBar }
import ./views/wristband { Wristband }

// Every print goes through the one function that checks that the plan is in reach.
claim never uses Window.print except [top_bar.print_band]

type Shortcut = undo | redo | cancel_drag

const commands: List<Command<Shortcut>> = [
  Command { id: Shortcut.undo, label: "Undo", keys: "mod+z" },
  Command { id: Shortcut.redo, label: "Redo", keys: "mod+shift+z" },
  Command { id: Shortcut.cancel_drag, label: "Cancel a drag", keys: "escape" },
]

view Page() {
  var listener = shortcuts.Listener()

  fn press(key: KeyEvent) {
    shortcut = @listener.press(key, commands) else return
    match shortcut {
      :undo => state.step_back()
      :redo => state.step_forward()
      :cancel_drag => state.drop_preview()
    }
  }

  <div class="page" on.keydown={press(event)}>
    <TopBar/>
    <main>
      <div class="inputs"><RaceForm/><Editors/></div>
      <div class="results">
        <section class="panel overview" aria-label="Your plan"><Summary/><Chart/><Notice/></section>
        if not state.stages.is_empty() { <CheckpointsTable/> }
        <div class="outputs"><SplitsTable/><Wristband/></div>
      </div>
    </main>
    <dialog.ConfirmDialog/>
    <toasts.ToastList/>
    <tooltips.Tooltips/>
  </div>
}
