// Runs generated steps on a roster, and on a plain model of NOTES.md in which a row simply holds
// its points. The model calls none of the app's code.
import calls { Edit, Seen }
import server/scenarios { TestClient, kill, start }
import ../share/points { plain }
import ./account { joined }
import ./class_list
import ./classroom { Classroom }
import ./home
import ./listing
import ./main { play }
import ./marks
import ./roster

with scenarios

type Who = ann | bo | cy | di
type Which = Int where 0 <= it <= 1
type Given = Int where 0 <= it <= 5

type Step =
  | list(Who)
  | join(Who)
  | remove(Who)
  | readdress(Who, to: Who)
  | import_cell(Who, exam: Which, question: Which, Given)
  | list_and_import(Who, exam: Which, Given)
  | restart

type Steps = List<Step> where 6 <= it.size <= 20

type Place = away | listed | in_class

// One for each address. `given` is by test and question.
data Slot { place: Place = :away, name: Text = "", given: Map<(Int, Int), Int> = Map() }

fn Slot.has_points_on(self, exam: Int) -> Bool { @given.any((cell, _) => cell.0 == exam) }
fn Slot.is_free(self) -> Bool { @place is :away and @given.is_empty() }

data Scene { class: Classroom, exam_ids: List<Text>, clients: List<TestClient>, slots: List<Slot> }

fn address(who: Who) -> Text { "{who.name}@example.com" }

fn Scene.list(edit self, who: Who) {
  name = "Listed {who.name}"
  text = "Name,Email\n{name},{address(who)}"
  to_add = @class.tess.send(Server.class_list.preview(@class.id, text)).to_add
  _ = @class.tess.send(Server.listing.add(@class.id, to_add))
  if @slots[Int(who)].is_free() { @slots[Int(who)] = Slot { place: :listed, name } }
}

fn Scene.readdress(edit self, who: Who, to: Who) {
  (moved, target) = (copy @slots[Int(who)], copy @slots[Int(to)])
  if moved.place is :away or who == to { return }

  student = @class.student(address(who))
  reply = if target.place is :in_class {
    joined_id = @class.student(address(to)).id
    @class.tess.post_call(Server.listing.merge(@class.id, Seen.of(student), joined_id))
  } else {
    change = Edit.of(address(who), address(to))
    @class.tess.post_call(Server.listing.change_address(@class.id, student.id, change))
  }

  has_clash = [0, 1].any(exam => moved.has_points_on(exam) and target.has_points_on(exam))
  is_allowed =
    moved.place is :listed and (target.is_free() or (target.place is :in_class and not has_clash))
  expect reply.status() / 100 == (if is_allowed { 2 } else { 4 })
  if not is_allowed { return }

  @slots[Int(who)] = Slot {}
  edit slot = @slots[Int(to)]
  slot.name = moved.name
  if slot.place is :away { slot.place = :listed }
  for cell, given in moved.given { slot.given[cell] = given }
}

fn Scene.import_cell(edit self, who: Who, exam: Int, question: Int, given: Int) {
  text = "Email,{question + 1}\n{address(who).upper_ascii()},{given}"
  @class.import_points(@exam_ids[exam], text)
  if @slots[Int(who)].place is not :away { @slots[Int(who)].given[(exam, question)] = given }
}

fn Scene.take_step(edit self, step: Step) {
  match step {
    :list(who) => @list(who)
    :join(who) => {
      edit slot = @slots[Int(who)]
      if slot.place is :in_class { return }
      @clients[Int(who)].send(Server.roster.join(@class.code()))
      if slot.place is :away { slot.name = who.name }
      slot.place = :in_class
    }
    :remove(who) => {
      edit slot = @slots[Int(who)]
      if slot.place is :away { return }
      @class.tess.send(Server.roster.remove(@class.id, @class.student(address(who)).id))
      if slot.place is :listed { slot.given = Map() }
      slot.place = :away
    }
    :readdress(who, to) => @readdress(who, to)
    :import_cell(who, exam, question, given) => @import_cell(who, exam, question, given)
    :list_and_import(who, exam, given) => {
      @list(who)
      @import_cell(who, exam, 0, given)
    }
    :restart => {
      kill()
      start([])
    }
  }
}

fn Scene.compare(self) {
  for exam, exam_id in @exam_ids {
    rows = @class.tess.send(Server.marks.sheet(exam_id)).rows
    expect rows.size == @slots.count(slot => slot.place is not :away)
    for who in Who.all {
      slot = @slots[Int(who)]
      if slot.place is :away { continue }
      row = rows.first_where(it => it.student.email == address(who)) else panic("they have no row")
      expect row.student.name == slot.name and row.student.is_listed == (slot.place is :listed)
      for question, mark in row.marks {
        expect mark.map(it => plain(it)) == slot.given.get((exam, question)).map(it => "{it}")
      }
    }
  }

  for at, client in @clients {
    expect client.send(Server.home.attended()).is_empty() == (@slots[at].place is not :in_class)
  }
}

test "the server agrees with a plain model of a roster" (steps: Steps) {
  set_time_limit(5m)
  play(() => {
    class = Classroom()
    var scene = Scene {
      exam_ids: [class.add_quiz(), class.add_quiz()],
      clients: [class.ann, class.bo, joined("cy"), joined("di")],
      slots: [
        Slot { place: :in_class, name: "ann" },
        Slot { place: :in_class, name: "bo" },
        Slot {},
        Slot {},
      ],
      class,
    }

    for step in steps {
      scene.take_step(step)
      scene.compare()
    }
  })
}
