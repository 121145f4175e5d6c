#!/usr/bin/env python3
"""Runs the built server on data that earlier releases saved.

Each file in fixtures/ is a data folder, named for the newest file that saved/ had at the time.
"""
import os, tarfile, tempfile
from built_server import serving, sign_in

FIXTURES = os.path.join(os.path.dirname(__file__), "fixtures")


def check_changed_mark(teacher, ann, class_id, question):
    def response():
        return teacher.call("responses/to_question", class_id=class_id, id=question["id"])["responses"][0]

    place = {"class_id": class_id, "question_id": question["id"]}
    assert not response()["is_changed"]
    ann.call("answers/write", **place, wording=question["open"]["text"], change={"was": "Nick", "now": "Nick."})
    assert response()["is_changed"]
    seen = {"student_id": response()["student_id"], "answer": response()["answer"]}
    teacher.call("responses/reply", **place, **seen, change={"was": "Yes.", "now": "Yes."})
    assert not response()["is_changed"]


def check_0002():
    """There were no marks, schedules or limits on years.

    The admin teaches a class that's due 0027-03-10. Ann logged 1-20 and answered its one question, which
    the admin then reworded and replied to.
    """
    teacher, ann = sign_in("admin"), sign_in("ann")
    [book] = teacher.call("shelf/mine")["teaching"]
    class_id, assignment = book["class_id"], book["assignment"]
    assert assignment["due"] == "0027-03-10"
    reading = ann.call("reading/mine", class_id=class_id)
    assert reading["schedule"] == {"checkpoints": [], "days_off": {"weekdays": [], "breaks": []}}
    assert reading.get("extension") is None

    ann.call("logs/add", class_id=class_id, first=21, last=30)
    teacher.call("roster/set_quorum", class_id=class_id, quorum=1)
    teacher.call("classes/change_code", class_id=class_id)
    assert teacher.call("shelf/mine")["teaching"][0]["safe_page"] == 30

    [question] = ann.call("answers/mine", class_id=class_id)
    shown = question["open"]
    assert (shown["answer"]["text"], shown["reply"]["text"]) == ("Nick", "Yes.")
    assert not shown["is_reworded"]
    details = {"page": 10, "text": shown["text"]}
    rewording = {"was": details, "now": details | {"text": "Who is Daisy's husband?"}}
    teacher.call("questions/update", class_id=class_id, id=question["id"], change=rewording)
    assert ann.call("answers/mine", class_id=class_id)[0]["open"]["is_reworded"]
    check_changed_mark(teacher, ann, class_id, ann.call("answers/mine", class_id=class_id)[0])

    correction = {"was": assignment, "now": assignment | {"due": "2027-03-10"}}
    teacher.call("class_settings/update", class_id=class_id, change=correction)
    assert ann.call("reading/mine", class_id=class_id)["assignment"]["due"] == "2027-03-10"

    checkpoint = {"page": 5, "date": "2027-03-05"}
    teacher.call("checkpoints/add", class_id=class_id, checkpoint=checkpoint)
    assert ann.call("reading/mine", class_id=class_id)["schedule"]["checkpoints"] == [checkpoint]
    assert teacher.call("snow_days/call", class_id=class_id, date="2027-03-03") == "2027-03-11"


def check_0005():
    """Answers and replies were saved as one type.

    Ann changed her answer after the admin's reply. The admin then reworded the question, and Bo changed
    his answer and got a reply. So she has both marks, and he has neither.
    """
    teacher, bo = sign_in("admin"), sign_in("bo")
    class_id = teacher.call("shelf/mine")["teaching"][0]["class_id"]
    [question] = teacher.call("questions/list", class_id=class_id)
    place = {"class_id": class_id, "question_id": question["id"]}

    def responses():
        return teacher.call("responses/to_question", class_id=class_id, id=question["id"])["responses"]

    def marks():
        return [(it["is_reworded"], it["is_changed"]) for it in responses()]

    assert [(it["answer"]["text"], it["reply"]["text"]) for it in responses()] == [("Second.", "Good.")] * 2
    assert marks() == [(True, True), (False, False)]
    bo.call("answers/write", **place, wording="Why not?", change={"was": "Second.", "now": "Third."})
    seen = {"student_id": responses()[0]["student_id"], "answer": responses()[0]["answer"]}
    teacher.call("responses/reply", **place, **seen, change={"was": "Good.", "now": "Good."})
    assert marks() == [(True, False), (False, True)]


for number, check in [("0002", check_0002), ("0005", check_0005)]:
    with tempfile.TemporaryDirectory() as folder:
        with tarfile.open(f"{FIXTURES}/saved-{number}.tar.gz") as saved:
            saved.extractall(f"{folder}/data")
        with serving(folder):
            check()
