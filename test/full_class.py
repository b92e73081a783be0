#!/usr/bin/env python3
"""Takes a full class through the largest test on the built server, all from one address."""
import time

from built_server import serving, sign_up, signed_in, wait_for

STUDENTS = 40
QUESTIONS = 100


def play(log):
    teacher = signed_in("admin")
    class_id = teacher.call("classes/start", name="Algebra")
    code = teacher.call("roster/show", class_id=class_id)["code"]
    students = [sign_up(number, log) for number in range(STUDENTS)]
    for student in students:
        student.call("roster/join", code=code)

    questions = [
        {"id": number, "label": str(number), "topic": "√" * 300, "worth": 1000}
        for number in range(QUESTIONS)
    ]
    setup = {"title": "Final", "terms": {"share": 33, "ceiling": 85}, "questions": questions}
    exam_id = teacher.call("exams/add", class_id=class_id, setup=setup)
    whole_sheet = [
        {"student_id": student["id"], "question_id": number, "now": 500.25}
        for student in teacher.call("roster/show", class_id=class_id)["students"]
        for number in range(QUESTIONS)
    ]
    teacher.call("marks/enter", exam_id=exam_id, entries=whole_sheet)
    teacher.call("exams/set_stage", id=exam_id, seen="draft", stage="open")

    work = {"mistake": "slip", "explanation": "√" * 2000, "solution": "√" * 5000}
    for student in students:
        for number in range(3):
            student.call(
                "corrections/send", exam_id=exam_id, question_id=number, seen_attempts=0, work=work
            )
    for waiting in teacher.call("reviews/list"):
        teacher.call("reviews/decide", seen=waiting["submission"], verdict="accepted", note="")

    started = time.monotonic()
    sheet = teacher.call("marks/sheet", exam_id=exam_id)
    by_question = teacher.call("results/by_question", exam_id=exam_id)
    by_student = teacher.call("results/by_student", exam_id=exam_id)
    print(f"The test's screen was read in {time.monotonic() - started:.2f} s.")
    assert len(sheet["rows"]) == STUDENTS and len(by_question) == QUESTIONS

    # 50,025 and 33% of 3 × 499.75 make 50,519.7525.
    assert [row["score"]["recovered"] for row in by_student] == [50519] * STUDENTS

    # Correcting everything would give 50,025 and 33% of 49,975, which make 66,516.75.
    started = time.monotonic()
    shown = [student["id"] for student in teacher.call("reminders/preview", exam_id=exam_id)]
    assert teacher.call("reminders/send", exam_id=exam_id, shown=shown, zone_name="UTC") == STUDENTS
    wait_for("the reminders", lambda: log.read_text().count("66516 out of 100000") == STUDENTS)
    print(f"The class was reminded in {time.monotonic() - started:.2f} s.")


with serving() as log:
    play(log)
