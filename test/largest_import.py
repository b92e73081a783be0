#!/usr/bin/env python3
"""Imports the longest class list into the built server, and then its points on the largest test."""
import time

from built_server import serving, sign_up, signed_in

STUDENTS = 200
QUESTIONS = 100


def timed(person, export, **arguments):
    started = time.monotonic()
    reply = person.call(export, **arguments)
    print(f"{export} took {time.monotonic() - started:.2f} s.")
    return reply


def address(number):
    """All but the first are 254 bytes long, which is the most that an address can have."""
    return f"{number:064}@{'.'.join(['d' * 61] * 3)}.org" if number else "student0@example.com"


def class_list(size):
    return "Name,Email\r\n" + "".join(f"{n:03}{'√' * 97},{address(n)}\r\n" for n in range(size))


def points(student, question, base):
    return base + (student * 7 + question * 3) % 400 + 0.25


def import_points(teacher, exam_id, base):
    questions = range(QUESTIONS)[::-1]
    lines = ["\t".join(["Email"] + [f"Q{q}√√√" for q in questions])]
    for n in range(STUDENTS)[::-1]:
        lines.append("\t".join([address(n)] + [str(points(n, q, base)) for q in questions]))
    preview = timed(teacher, "points_preview/show", exam_id=exam_id, text="\n".join(lines))
    timed(teacher, "points_import/save", exam_id=exam_id, plan=preview["plan"])
    return preview["new"], preview["changed"]


def check_sheet(teacher, exam_id, base):
    rows = timed(teacher, "marks/sheet", exam_id=exam_id)["rows"]
    assert [row["marks"] for row in rows] == [
        [points(n, q, base) for q in range(QUESTIONS)] for n in range(STUDENTS)
    ]
    return [row["student"] for row in rows]


with serving() as log:
    teacher = signed_in("admin")
    class_id = teacher.call("classes/start", name="Algebra")
    too_long = teacher.call("class_list/preview", class_id=class_id, text=class_list(STUDENTS + 1))
    assert [problem["row"] for problem in too_long["review"]["problems"]] == [202]
    preview = timed(teacher, "class_list/preview", class_id=class_id, text=class_list(STUDENTS))
    assert timed(teacher, "listing/add", class_id=class_id, students=preview["to_add"]) == STUDENTS

    questions = [
        {"id": 2**50 + q, "label": f"{q}√√√", "topic": "√" * 300, "worth": 1000}
        for q in range(QUESTIONS)
    ]
    setup = {"title": "Final", "terms": {"share": 33, "ceiling": 85}, "questions": questions}
    exam_id = teacher.call("exams/add", class_id=class_id, setup=setup)
    assert import_points(teacher, exam_id, 100) == (STUDENTS * QUESTIONS, 0)
    check_sheet(teacher, exam_id, 100)
    assert import_points(teacher, exam_id, 500) == (0, STUDENTS * QUESTIONS)

    # The first student takes their row, and the second's is merged with a stranger's.
    code = teacher.call("roster/show", class_id=class_id)["code"]
    for number in range(2):
        timed(sign_up(number, log), "roster/join", code=code)
    students = teacher.call("roster/show", class_id=class_id)["students"]
    timed(teacher, "listing/merge", class_id=class_id, seen=students[1], joined_id=students[-1]["id"])
    students = check_sheet(teacher, exam_id, 500)
    assert [student["is_listed"] for student in students[:3]] == [False, False, True]
    timed(teacher, "roster/remove", class_id=class_id, student_id=students[2]["id"])
    assert len(timed(teacher, "results/by_student", exam_id=exam_id)) == STUDENTS - 1
