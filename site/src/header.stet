// The bar along the top: a tab for each cow, and the buttons that act on the whole film.
import icons { Icon }
import widgets/tabs
import ./commands
import ./editor
import ./export_dialog { ExportDialog }
import ./film { Cow }
import ./naming { name_of }

pub view Header() {
  var is_exporting = false

  <header class="row">
    <h1>"Four Legged Gait Editor"</h1>
    <tabs.Tabs
      id="cows"
      class="cows"
      aria-label="Cows"
      items={Cow.all}
      selected={editor.cow}
      on.select={editor.choose(value)}
    >
      view label(cow) { <CowLabel cow={cow}/> }
    </tabs.Tabs>
    <div class="row end">
      <button
        class="ghost icon"
        aria-label="Undo"
        data-tip="Undo"
        disabled={not editor.can_undo}
        on.click={editor.undo_step()}
      >
        <Icon name={icons.undo_2}/>
      </button>
      <button
        class="ghost icon"
        aria-label="Redo"
        data-tip="Redo"
        disabled={not editor.can_redo}
        on.click={editor.redo_step()}
      >
        <Icon name={icons.redo_2}/>
      </button>
      <button class="ghost icon" aria-label="Help" data-tip="Help" on.click={commands.open_help()}>
        <Icon name={icons.circle_question_mark}/>
      </button>
      <button class="primary" on.click={@is_exporting = true}>
        <Icon name={icons.download}/>"Export"
      </button>
    </div>
  </header>
  if @is_exporting { <ExportDialog on.close={@is_exporting = false}/> }
}

view CowLabel(cow: Cow) {
  live name = name_of(editor.current.gait(cow))

  <span class="coat cow-{cow.name}"></span>
  <span class="who">
    <b>{cow.label}</b>
    <small>
      {@name.pattern.label} if not @name.limps().is_empty() { ", limping" }
    </small>
  </span>
}
