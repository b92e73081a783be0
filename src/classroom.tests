// The class that most scenes begin with.
import server/scenarios { TestClient }
import ./account { joined }
import ./classes
import ./people { invited }
import ./roster

pub data Classroom {
  id: Text,
  tess: TestClient,
  ann: TestClient,
  ann_id: Text,
  bo: TestClient,
  bo_id: Text,
}

// Tess teaches Algebra to Ann and Bo.
pub fn Classroom.new() -> Classroom {
  ((tess, _), bo, ann) = (invited("tess", :teacher), joined("bo"), joined("ann"))
  id = tess.send(Server.classes.start("Algebra"))
  code = tess.send(Server.roster.show(id)).code
  bo.send(Server.roster.join(code))
  ann.send(Server.roster.join(code))
  students = tess.send(Server.roster.show(id)).students
  Classroom { id, tess, ann, ann_id: students[0].id, bo, bo_id: students[1].id }
}

pub fn Classroom.code(self) -> Text { @tess.send(Server.roster.show(@id)).code }
