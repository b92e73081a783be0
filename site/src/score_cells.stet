// The grid edits a record's fields, and not a list's items. So a student's points are laid out as
// ten tens of fields, which is one for each question that a test can have.
import fields
import ../../share/points { Mark, plain, read_mark }

pub type Cell = Text
  where it.is_blank() or read_mark(it) is not none, "Enter points such as 4 or 3.5."

pub data Ten<T: Owned> { a: T, b: T, c: T, d: T, e: T, f: T, g: T, h: T, i: T, j: T }

pub Ten<T: fields.Fields> is fields.Fields

fn ten_of<T: Owned>(item: fn(Int) -> T) -> Ten<T> {
  Ten {
    a: item(0),
    b: item(1),
    c: item(2),
    d: item(3),
    e: item(4),
    f: item(5),
    g: item(6),
    h: item(7),
    i: item(8),
    j: item(9),
  }
}

fn items<T: Owned + Copy>(ten: Ten<T>) -> List<T> {
  [ten.a, ten.b, ten.c, ten.d, ten.e, ten.f, ten.g, ten.h, ten.i, ten.j]
}

pub type Cells = Ten<Ten<Cell>>

pub fn from_marks(marks: [Mark?]) -> Cells {
  ten_of(tens => ten_of(ones => cell_for(marks.get(tens * 10 + ones) else none)))
}

fn cell_for(mark: Mark?) -> Cell {
  if mark is some(points) { plain(points) } else { "" }
}

pub fn mark_at(cells: Cells, index: Int) -> Mark? {
  read_mark(items(items(cells)[index / 10])[index % 10])
}

// The name of the field that holds the cell at `index`.
pub fn field_at(index: Int) -> Text {
  letters = "abcdefghij"
  "{Char(letters[index / 10])}.{Char(letters[index % 10])}"
}

test "each question has a field of its own" {
  index = each(0..100)
  cells = from_marks(List.filled_by(100, at => if at == index { Mark.of(2.5) } else { none }))
  expect mark_at(cells, index) == Mark.of(2.5)
  expect fields.values(cells).filter(it => it.text == "2.5").map(it => it.name) == [field_at(index)]
}
