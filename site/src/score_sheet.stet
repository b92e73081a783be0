// The spreadsheet where a teacher enters points. Each cell is saved as it's entered.
import browser
import extra/data_table
import extra/data_table/clipboard_text
import extra/data_table/grid
import ../../share/points { plain }
import ../../src/marks { Sheet }
import ./blanking
import ./lost_cell { LostCellWatch }
import ./score_cells { Slot }
import ./sheet_entries { FailedEntries }
import ./sheet_paste
import ./sheet_rows { GridRow, columns_for, entries_in, holds_points, rows_for }
import ./wording { AddressLine }

// What the sheet says in place of the grid's own `news`, until that changes or an edit begins.
data Notice { text: Text, news: Text }

pub view ScoreSheet(exam_id: Text, sheet: Sheet) {
  live unsaved = sheet_entries.on_their_way(exam_id)
  live failed = sheet_entries.failures(exam_id, sheet)
  var earlier_slots = List<Slot>()
  live slots = score_cells.slots_for(sheet.questions, @earlier_slots)
  live rows = rows_for(sheet, @unsaved, @slots)
  live columns = columns_for(@slots)
  live table = data_table.table(@rows, row => row.student.first_id, @columns, is_paged: false)
  live cursor =
    grid.cursor(@table, can_edit: (_, field) => holds_points(field), on.edit: save(value))
  var notice: Notice? = none

  task keep_slots {
    restart on @slots

    @earlier_slots = @slots
  }

  task forget_notice {
    restart on @cursor.news, @cursor.editing is none

    if @cursor.editing is not none or @notice?.news != @cursor.news { @notice = none }
  }

  fn tell(text: Str) {
    @notice = Notice { text, news: @cursor.news }
    Window.scroll_into_view("sheet-notice")
  }

  // This hears a paste before the grid does, which only reports the cells that it has changed.
  fn check_paste(event: ClipboardEvent) {
    text = event.clipboard_data?.get_data("text/plain") else return
    if text.is_empty() or event.target?.as<HTMLInputElement>() is not none { return }
    block = @cursor.block else return
    students = @table.matching_rows().map(row => row.student)
    reason = sheet_paste.refusal(
      clipboard_text.read(text),
      block,
      students,
      sheet.questions.size,
    ) else {
      @notice = none
      return
    }

    event.prevent_default()
    event.stop_propagation()
    tell("Nothing was pasted. {reason}")
  }

  action save(changes: List<grid.Edit<GridRow>>) {
    overlap if running

    @notice = none
    entries = changes.flat_map(change => entries_in(change, @slots))
    if entries.is_empty() { return }
    agreed = await blanking.ask_if_needed(entries) else return tell("Nothing was changed.")
    sheet_entries.send(exam_id, sheet, agreed)
  }

  <div class="row muted">
    <p>"Type the points that each student earned, or paste them from a spreadsheet."</p>
    <p class="end" role="status">
      "{@rows.count(row => row.total is not none)} of {@rows.size} entered · "
      if not @unsaved.is_empty() {
        "Saving…"
      } else if @failed.is_empty() {
        "Saved"
      } else {
        "{@failed.size} not saved"
      }
    </p>
  </div>
  <div
    class="card"
    class.without-news={@notice is not none or blanking.is_asking}
    on.mount={element.on_paste(event => check_paste(event), capture: true)}
  >
    <grid.Grid
      table={@table}
      cursor={@cursor}
      label="Points by question"
      empty="Nobody has joined this class yet."
      class="pin-first score-sheet"
      style.max-height="70vh"
    >
      view cell(row, field) {
        match field {
          "student.name" => <span class="two-lines">
            {row.student.name}<AddressLine student={row.student}/>
          </span>
          "total" => if row.total is some(total) {
            <b>{plain(total)}</b>
          } else {
            <span class="muted">"Incomplete"</span>
          }
          else => "{@table.cell_text(row, field)}"
        }
      }
    </grid.Grid>
    <LostCellWatch
      cursor={@cursor}
      sheet={sheet}
      on.lost={
        tell(value)
        Window.focus("sheet-notice")
      }
    />
    if @notice is some(notice) {
      <p id="sheet-notice" class="alert warning" role="alert" tabindex="-1">{notice.text}</p>
    }
  </div>

  // This goes below the grid, so that it can't move a cell that's about to be clicked.
  if not @failed.is_empty() {
    <FailedEntries exam_id={exam_id} sheet={sheet} failed={@failed}/>
  }
}
