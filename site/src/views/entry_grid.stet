// What the three grids share: Stet's grid, made to grow as rows are typed or pasted into it.
import browser
import fields
import icons { Icon }
import extra/data_table/grid
import ./grid_dates { entry_for_grid }
import ./grid_keys { grid_keys }
import ./grid_news { GridNews }
import ./grid_pastes { grid_pastes }
import ./grid_state { GridLine, grid_state }
import ./grid_touch { Tappable }
import ./lost_entry { lost_entry }
import ./more_rows { MoreRows }

// `cell` draws every cell but two: the blank row's `prompt`, and each row's Remove button, which
// calls that row by `name_of`.
pub view EntryGrid<T: GridLine + fields.Fields + Owned + Copy + Equal>(
  state: grid_state<T>,
  label: Str,
  prompt: Str,
  name_of: fn(T) -> Text,
  cell: view(T, Text),
) {
  live keys = grid_keys(state.cursor, state.first_typed, state.last_typed)
  live pastes = grid_pastes(state.table, state.cursor, on.paste: state.paste_with_room(value))
  live losses = lost_entry(state.table, state.cursor)

  // Typing may have begun with the button still down, and a drag would throw the entry away.
  fn note_typed(text: Str) {
    state.cursor.end_drag()
    @losses.note_typed(text)
  }

  (prompt_field, remove_field) = (state.field_of(:typed), state.field_of(:remove))

  <Tappable
    cursor={state.cursor}
    class="entry-grid"
    on.mount={window.on_paste(event => @pastes.hear(event, element), capture: true)}
    on.tap={@losses.begin_next_entry()}
  >
    <MoreRows count={state.lines.size - 1}>
      <grid.Grid table={state.table} cursor={state.cursor} label={label} class="scroller">
        view cell(line, field) {
          if field == remove_field {
            if not state.is_spare(line) {
              <RemoveButton label="Remove {name_of(line)}" on.remove={state.remove(line)}/>
            }
          } else if field == prompt_field and state.is_spare(line) {
            <span class="prompt">{prompt}</span>
          } else {
            cell(line, field)
          }
        }
        view editor(editing) {
          <Editor
            cursor={state.cursor}
            editing={editing}
            on.type={note_typed(value)}
            on.keydown={@keys.press(event)}
          />
        }
      </grid.Grid>
    </MoreRows>
    <GridNews cursor={state.cursor} paste_refusal={@pastes.refusal} loss={@losses.notice}/>
  </Tappable>
}

// The field shows the text as it's typed, and the cursor has it as it's to be read.
view Editor<T: fields.Fields + Owned + Copy>(
  cursor: grid.cursor<T>,
  editing: grid.Editing<T>,
  on.type: Text,
  ...input,
) {
  var typed = editing.text

  task report_typing {
    restart on @typed

    on.type(@typed)
  }

  <input
    id={cursor.editor_id}
    aria-label={editing.column.label}
    aria-invalid={editing.problem is not none}
    autocomplete="off"
    value={edit @typed}
    on.input={cursor.set_text(entry_for_grid<T>(@typed, [editing.column]))}
    on.blur={_ = cursor.keep()}
    ...
  />
}

// The next row slides under the pointer, so the second click of a double click mustn't remove it.
view RemoveButton(label: Str, on.remove) {
  <button
    class="ghost icon small remove"
    tabindex="-1"
    aria-label={label}
    on.click={if event.click_count <= 1 { on.remove() }}
    on.dblclick={event.stop_propagation()}
  >
    <Icon name={icons.x}/>
  </button>
}
