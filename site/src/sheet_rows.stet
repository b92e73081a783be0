// Turns the server's sheet into the grid's rows and columns, and the grid's edits into entries.
import fields
import extra/data_table
import extra/data_table/grid
import ../../share/points { Points }
import ../../src/marks { Entry, Sheet, SheetRow }
import ../../src/roster { Student }
import ../../src/setup { Question }
import ./score_cells { Cells, Slot }
import ./sheet_columns

// `total` is none until every cell is filled in.
pub data GridRow { student: Student, cells: Cells, total: Points? }

pub GridRow is fields.Fields { writes_null = true }

fn GridRow.new(row: SheetRow, slots: [Slot]) -> GridRow {
  entered = row.marks.filter_map(mark => mark)
  total: Points? = if entered.size == row.marks.size {
    Points.units(entered.sum(mark => mark.units))
  } else {
    none
  }

  GridRow { student: row.student, cells: score_cells.from_marks(row.marks, slots), total }
}

// Entries show before they're saved, so that typing never waits for the server.
pub fn rows_for(sheet: Sheet, unsaved: [Entry], slots: [Slot]) -> List<GridRow> {
  sheet.rows.map(row => GridRow(with_entries(row, sheet.questions, unsaved), slots))
}

fn with_entries(take row: SheetRow, questions: [Question], entries: [Entry]) -> SheetRow {
  for entry in entries {
    if entry.student_id != row.student.id { continue }
    index = questions.find_where(question => question.id == entry.question_id) else continue
    row.marks[index] = entry.now
  }

  row
}

pub fn columns_for(slots: [Slot]) -> List<data_table.Column> {
  sheet_columns.in_order(slots.size).map(column => match column {
    :name => data_table.column("student.name", "Student", width: 200)
    :points(at) => points_column(slots[at])
    :total => data_table.column("total", "Total", sortable: false, width: 110)
  })
}

fn points_column(slot: Slot) -> data_table.Column {
  field = "cells.{score_cells.field_at(slot.index)}"
  label = "Q{slot.question.label} /{slot.question.worth}"
  data_table.column(field, label, sortable: false, width: 88, numeric: true)
}

pub fn holds_points(field: Str) -> Bool { field.starts_with("cells.") }

pub fn entries_in(change: grid.Edit<GridRow>, slots: [Slot]) -> List<Entry> {
  var entries = List<Entry>()
  for Slot { question, index } in slots {
    was = score_cells.mark_at(change.before.cells, index)
    now = score_cells.mark_at(change.after.cells, index)
    if now != was {
      entries.push(Entry {
        student_id: change.before.student.id,
        question_id: question.id,
        was,
        now,
      })
    }
  }

  entries
}
