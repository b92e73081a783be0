import test_tabs { css }
import server/scenarios { wait }
import ./classroom { Classroom, sending }
import ./main { play }

with scenarios

test "each person's first screen sums up their tests" with test_tabs {
  play(() => {
    class = Classroom()
    id = class.hand_back_quiz()
    for question_id in [4, 3, 2] {
      class.ann.send(sending(id, question_id))
      wait(1s)
    }

    class.decide(:accepted)
    class.decide(:sent_back)

    // On a later test, Bo's points are all entered, and Ann's aren't.
    draft = class.add_quiz()
    class.enter(draft, class.ann_id, [1, 2, 3])
    class.enter(draft, class.bo_id, [0, 0, 0, 0])

    (tess, ann, bo) = (class.tess.open_tab("/"), class.ann.open_tab("/"), class.bo.open_tab("/"))
    expect tess.texts(css(".tile p")) == ["1 of 2 papers entered", "2 of 2 papers entered"]
    expect tess.texts(css(".tile .badge")) == ["Not handed back", "Handed back", "1 to review"]
    expect ann.texts(css(".tile p")) == ["23 → 27 / 40"]
    expect ann.texts(css(".tile .badge")) == ["1 to revise", "1 waiting", "4 points to earn"]
    expect bo.texts(css(".tile p")) == ["36 / 40"]
    expect bo.texts(css(".tile .badge")) == ["Nothing more to earn"]

    class.set_stage(id, :closed)
    wait(3s)
    expect ann.texts(css(".tile .badge")) == ["1 waiting", "Closed"]
  })
}
