import tasks
import server/scenarios
import ./account { joined }
import ./classroom { Classroom }
import ./main { play }
import ./roster

with scenarios

// Gives Cy 1 on question 4, and then changes Ann's 6 there to 10.
fn plan() -> Plan {
  Plan {
    columns: [
      PlannedColumn { question_id: 1, number: "1" },
      PlannedColumn { question_id: 4, number: "4" },
    ],
    rows: [
      PlannedRow { address: "cy@example.com", cells: [none, PlannedCell { was: none, now: 1 }] },
      PlannedRow { address: "ANN@example.com", cells: [none, PlannedCell { was: 6, now: 10 }] },
    ],
  }
}

fn quiz_with_cy(class: Classroom) -> Text {
  id = class.hand_back_quiz()
  class.enter(id, class.list("Cy", "cy"), [1, 1, 1])
  id
}

type Harmless = nothing | cy_joins | blank_cell_changes | bo_leaves | rows_move | closed | hidden

test "a plan is saved by address at any stage, whatever else has happened since the preview" {
  since = each(Harmless.all)
  play(() => {
    class = Classroom()
    id = quiz_with_cy(class)
    match since {
      :nothing => {}
      :cy_joins => joined("cy").send(Server.roster.join(class.code()))
      :blank_cell_changes => class.mend_anns(id, 1, 5, 0)
      :bo_leaves => class.tess.send(Server.roster.remove(class.id, class.bo_id))
      :rows_move => _ = class.list("Aa", "aa")
      :closed => class.set_stage(id, :closed)
      :hidden => class.set_stage(id, :draft)
    }

    class.tess.send(Server.points_import.save(id, plan()))
    saved = class.originals(id)
    expect saved.has(if since is :blank_cell_changes { "ann 22" } else { "ann 27" })
    expect saved.has(if since is :cy_joins { "Cy 4" } else { "Cy* 4" })
    expect saved.has("bo 36") == (since is not :bo_leaves)
  })
}

table Upset     | reason: Str {
  cell_changed  | "ann's points for question 4 have changed since the preview"
  same_typed    | "ann's points for question 4 have changed since the preview"
  ann_removed   | "ANN@example.com has left the roster"
  renumbered    | "Question 4 has been removed or renumbered"
  worth_lowered | "ann can't have 10 on question 4"
}

test "a plan that's out of date is refused, and none of it is saved" {
  since = each(Upset.all)
  play(() => {
    class = Classroom()
    id = quiz_with_cy(class)
    match since {
      :cell_changed => class.mend_anns(id, 4, 6, 7)
      :same_typed => class.mend_anns(id, 4, 6, 10)
      :ann_removed => class.tess.send(Server.roster.remove(class.id, class.ann_id))
      :renumbered => class.change_setup(id, it => {
        (it.questions[2].label, it.questions[3].label) = ("4", "3")
      })
      :worth_lowered => {
        class.tess.send(Server.roster.remove(class.id, class.bo_id))
        class.change_setup(id, it => { it.questions[3].worth = 9 })
      }
    }

    before = class.tess.send(Server.marks.sheet(id))
    expect class.tess.send(Server.points_import.save(id, plan())) fails e
      and e.message.starts_with(since.reason)
    expect class.tess.send(Server.marks.sheet(id)) == before
  })
}

test "of an import, a typed cell and a join at once, neither set of points overwrites the other" {
  play(() => {
    (class, cy) = (Classroom(), joined("cy"))
    id = quiz_with_cy(class)
    typed = Entry { student_id: class.ann_id, question_id: 4, was: 6, now: 7 }
    racing = [
      class.tess.new_call(Server.points_import.save(id, plan())),
      class.tess.new_call(Server.marks.enter(id, [typed])),
      cy.new_call(Server.roster.join(class.code())),
    ]
    simulate(only: [], () => {
      [is_imported, is_typed, has_joined] = tasks.map_index(
        3,
        at => racing[at].send().status() / 100 == 2,
      ) else panic("there are three")
      expect has_joined and is_imported != is_typed
      expect class.originals(id).join(", ")
        == (if is_imported { "ann 27, bo 36, Cy 4" } else { "ann 24, bo 36, Cy -" })
    })
  })
}
