// The grid edits a record's fields, and not a list's items. So a student's points are laid out as
// ten tens of fields, which is one for each question that a test can have.
import fields
import ../../share/points { Mark, plain, read_mark }
import ../../src/setup { Question }

pub type CellText = Text
  where it.is_blank() or read_mark(it) is not none, "Enter points such as 4 or 3.5."

pub data Ten<T: Owned> { a: T, b: T, c: T, d: T, e: T, f: T, g: T, h: T, i: T, j: T }

pub Ten<T: fields.Fields> is fields.Fields

fn ten_of<T: Owned>(item: fn(Int) -> T) -> Ten<T> {
  Ten {
    a: item(0),
    b: item(1),
    c: item(2),
    d: item(3),
    e: item(4),
    f: item(5),
    g: item(6),
    h: item(7),
    i: item(8),
    j: item(9),
  }
}

fn items<T: Owned + Copy>(ten: Ten<T>) -> List<T> {
  [ten.a, ten.b, ten.c, ten.d, ten.e, ten.f, ten.g, ten.h, ten.i, ten.j]
}

pub type Cells = Ten<Ten<CellText>>

// Which of those fields holds a question's points.
pub data Slot { question: Question, index: Int }

// The grid's cursor, and what's being typed, stay with a field. So a question keeps the one that it
// had in `earlier`, wherever it has moved to.
fn slots_for(questions: [Question], earlier: [Slot]) -> List<Slot> {
  kept = questions.map(question => earlier.first_where(it => it.question.id == question.id)?.index)
  var slots = List<Slot>(), free = List.filled_by(100, at => 99 - at).filter(it => not kept.has(it))
  for at, question in questions {
    index = kept[at] else (free.pop() else panic("a test has up to 100 questions"))
    slots.push(Slot { question, index })
  }

  slots
}

// Follows a test's questions as they're added, moved and removed.
pub helper question_slots(questions: [Question]) {
  var earlier = List<Slot>()
  pub live current = slots_for(questions, @earlier)

  task remember {
    restart on @current

    @earlier = @current
  }
}

// `marks` is in the order of `slots`.
pub fn from_marks(marks: [Mark?], slots: [Slot]) -> Cells {
  var placed = List<Mark?>.filled(100, none)
  for at, slot in slots { placed[slot.index] = marks[at] }
  ten_of(tens => ten_of(ones => cell_for(placed[tens * 10 + ones])))
}

fn cell_for(mark: Mark?) -> CellText {
  if mark is some(points) { plain(points) } else { "" }
}

pub fn mark_at(cells: Cells, index: Int) -> Mark? {
  read_mark(items(items(cells)[index / 10])[index % 10])
}

// The name of the field that holds the cell at `index`.
pub fn field_at(index: Int) -> Text {
  letters = "abcdefghij"
  "{Char(letters[index / 10])}.{Char(letters[index % 10])}"
}

fn numbered(ids: [Int]) -> List<Question> {
  ids.map(id => Question { id, label: "{id}", worth: 10 })
}

test "each question has a field of its own" {
  index = each(0..100)
  slots = slots_for(numbered(List.filled_by(100, at => at)), [])
  cells =
    from_marks(List.filled_by(100, at => if at == index { Mark.of(2.5) } else { none }), slots)
  expect mark_at(cells, index) == Mark.of(2.5)
  expect fields.values(cells).filter(it => it.text == "2.5").map(it => it.name) == [field_at(index)]
}

test "a question keeps its field as others are replaced, even on the largest test" (
  replaced: Set<u8>,
) {
  before = slots_for(numbered(List.filled_by(100, at => at)), [])
  ids = List.filled_by(100, at => if replaced.has(u8(at)) { at + 100 } else { at })
  after = slots_for(numbered(ids.reversed()), before)
  expect after.map(it => it.index).sorted() == List.filled_by(100, at => at)
  expect after.all(it => it.question.id >= 100 or before.has(it))
}
