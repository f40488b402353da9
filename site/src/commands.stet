// The keyboard's shortcuts, and the dialog that explains the page.
import widgets/dialog
import widgets/shortcuts { Command }
import ./editor
import ./playback

type Action = play | previous_frame | next_frame | undo | redo | help

const commands: List<Command<Action>> = [
  Command { id: :play, label: "Play or pause", keys: "space" },
  Command { id: :previous_frame, label: "Go back a frame", keys: "," },
  Command { id: :next_frame, label: "Go on a frame", keys: "." },
  Command { id: :undo, label: "Undo", keys: "mod+z" },
  Command { id: :redo, label: "Redo", keys: "mod+shift+z" },
  Command { id: :help, label: "Show this help", keys: "?" },
]

var listener = shortcuts.Listener()
var is_help_open = false

pub fn open_help() { @is_help_open = true }

pub fn press(event: KeyEvent) {
  // Space is also how a keyboard presses a button.
  if event.key == " " and not Window.find("button:focus", "id").is_empty() { return }
  chosen = @listener.press(event, commands) else return
  match chosen {
    :play => playback.toggle()
    :previous_frame => playback.step(-1)
    :next_frame => playback.step(1)
    :undo => editor.undo_step()
    :redo => editor.redo_step()
    :help => open_help()
  }
}

pub view Help() {
  if @is_help_open {
    <dialog.Dialog aria-labelledby="help-title" on.close={@is_help_open = false}>
      <h2 id="help-title">"How it works"</h2>
      <p>
        "Each clip marks when a hoof is on the ground. Drag it to change when the hoof lands, or "
        "drag an end to change how long it stays. The bottom lane moves all four."
      </p>
      <p>
        <strong>"For a limp, "</strong>
        "start from Walk, shorten one clip by three frames, and shorten the stride a little. She'll "
        "arch her back and nod, and her hind hooves will fall short of her fore prints."
      </p>
      <p>
        "On a lane, ← and → move the clip, ↑ and ↓ change its length, and Escape abandons a drag."
      </p>
      <p>
        <strong>"To plan a shot, "</strong>
        "choose Shot, and list her stands and strides. On its strip, ← and → move a frame, Page Up "
        "and Page Down a stride, and Home and End go to its ends."
      </p>
      <shortcuts.Sheet commands={commands}/>
      <footer><button on.click={@is_help_open = false}>"Close"</button></footer>
    </dialog.Dialog>
  }
}
