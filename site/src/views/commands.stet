// Undo, redo, and what can be done to the whole sheet.
import browser
import icons { Icon }
import widgets/menus
import widgets/shortcuts
import widgets/toasts
import ../report
import ../worksheet
import ./bond_grid

type Command = undo | redo

const commands = [
  shortcuts.Command { id: Command.undo, label: "Undo", keys: "mod+z" },
  shortcuts.Command { id: Command.redo, label: "Redo", keys: "mod+shift+z" },
  shortcuts.Command { id: Command.redo, label: "Redo", keys: "mod+y" },
]

var listener = shortcuts.Listener()

// In a field, these keys belong to the text that's being typed.
pub fn press(event: KeyEvent) {
  if event.in_text_field { return }
  command = @listener.press(event, commands) else return
  match command {
    :undo => worksheet.undo()
    :redo => worksheet.redo()
  }
}

fn start_blank() {
  worksheet.start_blank()
  bond_grid.focus_on_first_cell()
  toasts.show("The sheet is blank. Undo brings back what was there.")
}

fn load_example() {
  worksheet.load_example()
  toasts.show("This is the example. Undo brings back what was there.")
}

fn download() {
  sheet = worksheet.sheet
  Files.download(File([report.as_csv(sheet)], "curve-{sheet.settlement}.csv"))
}

pub view Commands() {
  <button
    class="ghost icon"
    aria-label="Undo"
    data-tip="Undo"
    disabled={not worksheet.can_undo}
    on.click={worksheet.undo()}
  >
    <Icon name={icons.undo_2}/>
  </button>
  <button
    class="ghost icon"
    aria-label="Redo"
    data-tip="Redo"
    disabled={not worksheet.can_redo}
    on.click={worksheet.redo()}
  >
    <Icon name={icons.redo_2}/>
  </button>
  <menus.Menu>
    view label() { "Sheet"<Icon name={icons.chevron_down}/> }
    <menus.MenuItem on.click={start_blank()}>"Start a blank sheet"</menus.MenuItem>
    <menus.MenuItem on.click={load_example()}>"Load the example"</menus.MenuItem>
    <menus.MenuItem on.click={download()}>"Download as CSV"</menus.MenuItem>
  </menus.Menu>
}
