// The spreadsheet where a teacher enters points. Each cell is saved as it's entered. This file lays
// it out and connects its parts, each of which has a file of its own.
import browser
import extra/data_table
import extra/data_table/grid
import ../../share/points { plain }
import ../../src/marks { Sheet }
import ./lost_cell { LostCellWatch }
import ./score_cells { question_slots }
import ./sheet_entries { FailedEntries, SaveStatus, sheet_saver }
import ./sheet_notice { NoticeLine, notices }
import ./sheet_paste { paste_guard }
import ./sheet_rows { GridRow, columns_for, entries_in, holds_points, rows_for }
import ./wording { AddressLine }

pub view ScoreSheet(exam_id: Text, sheet: Sheet) {
  live saver = sheet_saver(exam_id, sheet)
  live slots = question_slots(sheet.questions)
  live rows = rows_for(sheet, @saver.unsaved, @slots.current)
  live columns = columns_for(@slots.current)
  live table = data_table.table(@rows, row => row.student.first_id, @columns, is_paged: false)
  live cursor =
    grid.cursor(@table, can_edit: (_, field) => holds_points(field), on.edit: enter(value))
  live notice = notices(@cursor, @saver.is_asking)
  live pastes = paste_guard(
    @table,
    @cursor,
    sheet.questions.size,
    on.allow: @notice.clear(),
    on.refuse: @notice.tell(value),
  )

  action enter(changes: List<grid.Edit<GridRow>>) {
    overlap if running

    @notice.clear()
    entries = changes.flat_map(change => entries_in(change, @slots.current))
    if entries.is_empty() { return }
    if not await @saver.save(entries) { @notice.tell("Nothing was changed.") }
  }

  <div class="row muted">
    <p>"Type the points that each student earned, or paste them from a spreadsheet."</p>
    <p class="end" role="status">
      "{@rows.count(row => row.total is not none)} of {@rows.size} entered · "
      <SaveStatus saver={@saver}/>
    </p>
  </div>
  <div
    class="card"
    class.without-news={@notice.hides_news}
    on.mount={element.on_paste(event => @pastes.check(event), capture: true)}
  >
    <grid.Grid
      table={@table}
      cursor={@cursor}
      label="Points by question"
      empty="Nobody has joined this class yet."
      class="pin-first score-sheet"
      style.max-height="70vh"
    >
      view cell(row, field) {
        match field {
          "student.name" => <span class="two-lines">
            {row.student.name}<AddressLine student={row.student}/>
          </span>
          "total" => if row.total is some(total) {
            <b>{plain(total)}</b>
          } else {
            <span class="muted">"Incomplete"</span>
          }
          else => "{@table.cell_text(row, field)}"
        }
      }
    </grid.Grid>
    <LostCellWatch cursor={@cursor} sheet={sheet} on.lost={@notice.interrupt(value)}/>
    <NoticeLine notice={@notice}/>
  </div>

  // This goes below the grid, so that it can't move a cell that's about to be clicked.
  <FailedEntries saver={@saver}/>
}
