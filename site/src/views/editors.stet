import widgets/tabs
import ../state
import ./checkpoints_editor { CheckpointsEditor }
import ./curve_editor { CurveEditor }
import ./hills_editor { HillsEditor }
import ./pins_editor { PinsEditor }
import ./water_editor { WaterEditor }

table Editor  | label: Str {
  hills       | "Hills"
  water       | "Water"
  checkpoints | "Checkpoints"
  pins        | "Pins"
  curve       | "Slope curve"
}

pub view Editors() {
  var open = Editor.hills

  // A knot that's being dragged would never hear that it was let go.
  fn show(editor: Editor) {
    state.drop_preview()
    @open = editor
  }

  <section class="panel editors" aria-label="The course">
    <tabs.Tabs
      id="editors"
      aria-label="What to edit"
      items={Editor.all}
      selected={@open}
      on.select={show(value)}
    >
      view label(editor) { {editor.label} }
    </tabs.Tabs>
    <tabs.Panel id="editors" class="editor">
      match @open {
        :hills => <HillsEditor/>
        :water => <WaterEditor/>
        :checkpoints => <CheckpointsEditor/>
        :pins => <PinsEditor/>
        :curve => <CurveEditor/>
      }
    </tabs.Panel>
  </section>
}
