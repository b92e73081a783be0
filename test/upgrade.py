#!/usr/bin/env python3
"""Starts the built server on data from the last build whose seats had no names.

In it, the admin teaches Algebra to Ann and Bo, and has set a test of 5, 10, 10 and 15 points.
"""
from pathlib import Path

from built_server import serving, signed_in

with serving(Path(__file__).with_name("unnamed_seats.zip")):
    teacher, bo = signed_in("admin"), signed_in("bo")
    bo.call("account/rename", change={"was": "Bo", "now": "Aa"})
    assert bo.call("account/my_name") == "Aa"

    exam_id = teacher.call("home/taught")[0]["exams"][0]["id"]
    rows = teacher.call("marks/sheet", exam_id=exam_id)["rows"]
    pasted = [
        {"student_id": row["student"]["id"], "question_id": number, "now": mark}
        for row, marks in zip(rows, [[5, 10, 6, 15], [5, 7, 5, 6]])
        for number, mark in enumerate(marks, start=1)
    ]
    teacher.call("marks/enter", exam_id=exam_id, entries=pasted)
    results = teacher.call("results/by_student", exam_id=exam_id)
    scores = [(row["student"]["name"], row["score"]["original"]) for row in results]
    assert scores == [("Ann", 36), ("Bo", 23)], scores

    # Those who joined under that build can be found by address.
    plan = teacher.call("points_preview/show", exam_id=exam_id, text="Email,4\nBO@example.com,7")["plan"]
    teacher.call("points_import/save", exam_id=exam_id, plan=plan)
    results = teacher.call("results/by_student", exam_id=exam_id)
    assert [row["score"]["original"] for row in results] == [36, 24]
