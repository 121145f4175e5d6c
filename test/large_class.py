#!/usr/bin/env python3
"""Runs the built server with the longest book, the longest log and answer, 200 questions and
the fullest schedule."""
import datetime, tempfile, time, urllib.error
from built_server import serving
from classroom import Classroom


def fill_schedule(teacher, class_id):
    def day(number):
        return str(datetime.date(2030, 1, 1) + datetime.timedelta(days=number))

    for number in range(100, 0, -1):
        checkpoint = {"page": number * 49, "date": day(number * 250)}
        teacher.call("checkpoints/add", class_id=class_id, checkpoint=checkpoint)
    for number in range(50):
        dates = {"first": day(number * 500), "last": day(number * 500 + 90)}
        teacher.call("days_off/add_break", class_id=class_id, dates=dates)
    weekdays = ["monday", "tuesday", "wednesday", "thursday", "friday", "saturday"]
    teacher.call("days_off/set_weekdays", class_id=class_id, change={"was": [], "now": weekdays})


def call_snow_day(teacher, class_id):
    """Makes it the 50th break, and moves the last two dates to their next Sundays."""
    before = teacher.call("classes/taught", class_id=class_id)["schedule"]
    teacher.call("days_off/delete_break", class_id=class_id, dates=before["days_off"]["breaks"][0])
    began = time.monotonic()
    try:
        # This is only refused once a new day has been found for every date.
        teacher.call("snow_days/call", class_id=class_id, date="2030-01-06")
        raise SystemExit("a snow day was accepted 69 years early")
    except urllib.error.HTTPError as refusal:
        assert "Check the year" in refusal.read().decode()
    due = teacher.call("snow_days/call", class_id=class_id, date="2098-01-05")
    print(f"the snow days took {time.monotonic() - began:.3f} s")
    after = teacher.call("classes/taught", class_id=class_id)["schedule"]
    assert (due, len(after["days_off"]["breaks"])) == ("2099-01-04", 50)
    assert after["checkpoints"] == before["checkpoints"][:99] + [{"page": 4900, "date": "2098-06-15"}]


def check(server_log):
    room = Classroom(server_log, title="Clarissa", length=5000)
    teacher, class_id = room.teacher, room.id
    fill_schedule(teacher, class_id)
    wording = "?" * 2000
    for page in range(25, 5001, 25):
        room.pin(page, wording)

    # Both read the book backward, ten pages at a time, and Bo skips page 2,501.
    for name, skipped, open_count in [("ann", None, 200), ("bo", 2501, 100)]:
        ranges = [(start + 1 if start == skipped else start, start + 9) for start in range(4991, 0, -10)]
        student = room.enroll(name, ranges)
        began = time.monotonic()
        opened = [it for it in student.call("answers/mine", class_id=class_id) if it.get("open")]
        print(f"{name}'s questions took {time.monotonic() - began:.3f} s")
        assert len(opened) == open_count
        student.call(
            "answers/write", class_id=class_id, question_id=opened[-1]["id"], wording=wording,
            change={"was": None, "now": "📖" * 10_000},
        )

    # Cy fills a log with the last page, and then logs each of the others by itself.
    student = room.enroll("cy", [(page, page) for page in [5000] * 500 + list(range(4999, 0, -1))])
    assert len(student.call("reading/mine", class_id=class_id)["log"]) == 5499
    began = time.monotonic()
    assert all(it.get("open") for it in student.call("answers/mine", class_id=class_id))
    print(f"cy's questions took {time.monotonic() - began:.3f} s")
    members = teacher.call("roster/members", class_id=class_id)
    assert [member["reached"] for member in members] == [5000, 5000, 2500]

    for member in members:
        change = {"was": None, "now": 60}
        teacher.call("roster/set_extension", class_id=class_id, student_id=member["id"], change=change)
    [shelved] = student.call("shelf/mine")["reading"]
    assert (len(shelved["schedule"]["checkpoints"]), shelved["extension"]) == (100, 60)
    copy_id = teacher.call("classes/reuse", class_id=class_id, class_name="B", due="2099-01-02")
    copied = teacher.call("classes/taught", class_id=copy_id)["schedule"]
    assert copied["checkpoints"][0] == {"page": 49, "date": "2030-09-09"}
    assert copied["days_off"] == shelved["schedule"]["days_off"]
    teacher.call("class_settings/delete", class_id=copy_id, seen={"students": 0, "questions": 200, "answers": 0})

    call_snow_day(teacher, class_id)
    assert teacher.call("shelf/mine")["teaching"][0]["safe_page"] == 2500
    contents = teacher.call("class_settings/contents", class_id=class_id)
    assert contents == {"students": 3, "questions": 200, "answers": 2}
    teacher.call("class_settings/delete", class_id=class_id, seen=contents)


with tempfile.TemporaryDirectory() as folder, serving(folder) as server_log:
    check(server_log)
