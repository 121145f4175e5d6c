"""A class on the built server, as src/classroom.tests has one for scenes."""
from built_server import sign_in, sign_up


class Classroom:
    """The admin teaches it. Any keywords replace those details of its book."""

    def __init__(self, server_log, **details):
        self.server_log, self.teacher = server_log, sign_in("admin")
        book = {"class_name": "A", "title": "Emma", "author": "", "length": 200, "due": "2099-01-01"}
        self.id = self.teacher.call("classes/start", assignment=book | details)
        self.code = self.teacher.call("classes/taught", class_id=self.id)["join_code"]

    def enroll(self, name, ranges=()):
        """Returns a new student, who has logged these ranges."""
        student = sign_up(name, self.server_log)
        student.call("classes/join", code=self.code)
        for first, last in ranges:
            student.call("logs/add", class_id=self.id, first=first, last=last)
        return student

    def pin(self, page, text):
        """Returns the question's id."""
        return self.teacher.call("questions/pin", class_id=self.id, details={"page": page, "text": text})
