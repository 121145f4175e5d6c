#!/usr/bin/env python3
"""Runs the built server with the longest book, full logs, the longest answer and 200 questions."""
import http.cookiejar, json, os, re, subprocess, tempfile, time, urllib.request, uuid

URL = os.environ["URL"].rstrip("/")
PASSWORD = "a-long-test-password"


class Client:
    def __init__(self):
        cookies = urllib.request.HTTPCookieProcessor(http.cookiejar.CookieJar())
        self.opener = urllib.request.build_opener(cookies, urllib.request.ProxyHandler({}))

    def call(self, export, **arguments):
        headers = {"Content-Type": "application/json", "Idempotency-Key": str(uuid.uuid4())}
        body = json.dumps(arguments, ensure_ascii=False).encode()
        request = urllib.request.Request(f"{URL}/_calls/{export}", body, headers)
        with self.opener.open(request, timeout=30) as reply:
            return json.loads(reply.read() or "null")


def wait_for(what, attempt):
    for _ in range(300):
        if found := attempt():
            return found
        time.sleep(0.1)
    raise SystemExit(f"gave up waiting for {what}")


def sign_in_admin():
    admin = Client()
    try:
        admin.call("account/sign_in", email="admin@example.com", password=PASSWORD)
    except urllib.error.URLError:
        return None
    return admin


def sign_up(name, server_log):
    def mailed_code():
        with open(server_log) as log:
            return re.search(rf"{name}@example\.com.*?mail:   (\S+)\n", log.read(), re.DOTALL)

    student = Client()
    details = {"name": name, "email": f"{name}@example.com", "password": PASSWORD}
    student.call("account/join", **details, code=None)
    student.call("account/join", **details, code=wait_for("a code", mailed_code)[1])
    return student


def check(server_log):
    teacher = wait_for("the server", sign_in_admin)
    book = {"class_name": "A", "title": "Clarissa", "author": "", "length": 5000, "due": "2099-01-01"}
    class_id = teacher.call("classes/start", assignment=book)
    code = teacher.call("classes/taught", class_id=class_id)["join_code"]
    wording = "?" * 2000
    for page in range(25, 5001, 25):
        teacher.call("questions/pin", class_id=class_id, details={"page": page, "text": wording})

    # Both read the book backward, ten pages at a time, and Bo skips page 2,501.
    for name, skipped, open_count in [("ann", None, 200), ("bo", 2501, 100)]:
        student = sign_up(name, server_log)
        student.call("classes/join", code=code)
        for start in range(4991, 0, -10):
            first = start + 1 if start == skipped else start
            student.call("logs/add", class_id=class_id, first=first, last=start + 9)
        began = time.monotonic()
        opened = [it for it in student.call("answers/mine", class_id=class_id) if it.get("open")]
        print(f"{name}'s questions took {time.monotonic() - began:.3f} s")
        assert len(opened) == open_count
        student.call(
            "answers/write", class_id=class_id, question_id=opened[-1]["id"], wording=wording,
            change={"was": None, "now": "📖" * 10_000},
        )

    assert teacher.call("shelf/mine")["teaching"][0]["safe_page"] == 2500
    contents = teacher.call("class_settings/contents", class_id=class_id)
    assert contents == {"students": 2, "questions": 200, "answers": 2}
    teacher.call("class_settings/delete", class_id=class_id, seen=contents)


with tempfile.TemporaryDirectory() as folder, open(f"{folder}/log", "w") as output:
    settings = os.environ | {
        "DATA": f"{folder}/data",
        "SMTP": "log",
        "ADMIN_EMAIL": "admin@example.com",
        "ADMIN_PASSWORD": PASSWORD,
    }
    server = subprocess.Popen([os.environ["PROGRAM"]], env=settings, stdout=output, stderr=output)
    try:
        check(output.name)
    finally:
        server.terminate()
        server.wait()
