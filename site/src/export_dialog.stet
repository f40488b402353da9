// Shows the hoof positions row by row, and offers them as a file.
import browser
import icons { Icon }
import unicode
import extra/data_table
import widgets/dialog
import ./editor
import ./export { Export }
import ./export_row { ExportedRow }
import ./legs { Leg }
import ./rates { ExportRate, Rates, export_rates }
import ./reel { Reel, StrideCount }
import ./units { seconds }
import ./walk { one_way_cycles }

pub view ExportDialog(on.close) {
  // A field that's tied to a number would put up a notice of its own, which outlasts the dialog.
  var typed_strides = "{if editor.is_in_transition { one_way_cycles } else { 1 }}"
  live strides = read_strides(@typed_strides)
  var export_rate = ExportRate(editor.frame_rate)
  live rates = Rates { page: editor.frame_rate, export: @export_rate }
  live reel: Reel? = if editor.is_showing_shot {
    Reel.of_shot(editor.footage)
  } else {
    @strides.map(count => Reel.of_walk(editor.movement, count))
  }

  live exported = @reel.map(it => Export(it, @rates))

  fn download(text: Text?, extension: Str) {
    contents = text else return
    Files.download(File([contents], "{editor.cow.name}-hooves.{extension}"))
  }

  <dialog.Dialog class="export" aria-labelledby="export-title" on.close={on.close()}>
    <div class="stack">
      <h2 id="export-title">"{editor.cow.label}'s hoof positions"</h2>
      <div class="row choices">
        if editor.is_showing_shot {
          <strong>"Her whole shot"</strong>
        } else {
          <label class="inline">
            "Strides" <input inputmode="numeric" value={edit @typed_strides}/>
          </label>
        }
        <label class="inline">
          "Export rate"
          <select value={edit @export_rate}>
            for rate in export_rates { <option value="{rate}">"{rate} fps"</option> }
          </select>
        </label>
        <span id="export-summary" role="status" class.danger={@exported is none}>
          if @exported is some(exported) and @reel is some(reel) {
            {summary(exported, reel, @rates)}
          } else {
            "Enter a whole number from 1 to 100."
          }
        </span>
      </div>
      <RowTable rows={@exported?.frames else []}/>
      <small class="muted">
        "Each hoof has its distance forward (x) and its height (z), in meters. The files also have "
        "its distance to her left (y)."
      </small>
      <div class="row buttons">
        <button class="ghost" on.click={on.close()}>"Close"</button>
        <button disabled={@exported is none} on.click={download(@exported?.as_json(), "json")}>
          "Download JSON"
        </button>
        <button
          class="primary"
          disabled={@exported is none}
          on.click={download(@exported?.as_csv(), "csv")}
        >
          <Icon name={icons.download}/>"Download CSV"
        </button>
      </div>
    </div>
  </dialog.Dialog>
}

// The digits can be of any script.
fn read_strides(typed: Str) -> StrideCount? {
  var plain = ""
  for char in unicode.trim(typed).chars {
    plain.add(if unicode.digit_value(char) is some(digit) { "{digit}" } else { "{char}" })
  }

  StrideCount.of(try plain.to_int())
}

// The last row can run past the end, so the time goes by the reel's frames and not by the rows.
fn summary(exported: Export, reel: Reel, rates: Rates) -> Text {
  duration = seconds(reel.frames, rates.page).to_fixed(2)
  distance = exported.strides.sum(stride => stride.length)
  "{exported.frames.size} frames at {exported.frames_per_second} fps: {distance} m in {duration} s"
}

fn table_columns() -> List<data_table.Column> {
  number = data_table.column("frame", "Frame", sortable: false, width: 70, numeric: true)
  body = data_table.column("body_x", "Body", sortable: false, width: 80, numeric: true)
  hooves = Leg.all.map(
    leg => data_table.column(
      leg.name,
      leg.label,
      sortable: false,
      width: 150,
      numeric: true,
      has_data: false,
    )
  )
  [number, body] + hooves
}

view RowTable(rows: List<ExportedRow>) {
  live table = data_table.table(rows, row => "{row.frame}", table_columns(), is_paged: false)

  <data_table.Table table={@table} label="Hoof positions" class="positions" cards={false}>
    view cell(row, field) {
      if Leg.from_name(field) is some(leg) {
        hoof = row.hooves.at(leg)
        <span class="position leg-{leg.name}" class.planted={hoof.planted}>
          "{hoof.x} "
          <small>
            if hoof.planted { "planted" } else { "↑ {hoof.z}" }
          </small>
        </span>
      } else {
        "{@table.cell_text(row, field)}"
      }
    }
  </data_table.Table>
}
