"""What the scripts use to start the built server and call it."""
import contextlib, http.cookiejar, json, os, re, subprocess, time, urllib.request, uuid

URL = os.environ["URL"].rstrip("/")
PASSWORD = "a-long-test-password"


class Client:
    def __init__(self):
        self.cookies = http.cookiejar.CookieJar()
        cookies = urllib.request.HTTPCookieProcessor(self.cookies)
        self.opener = urllib.request.build_opener(cookies, urllib.request.ProxyHandler({}))

    def call(self, export, **arguments):
        headers = {"Content-Type": "application/json", "Idempotency-Key": str(uuid.uuid4())}
        body = json.dumps(arguments, ensure_ascii=False).encode()
        request = urllib.request.Request(f"{URL}/_calls/{export}", body, headers)
        with self.opener.open(request, timeout=30) as reply:
            return json.loads(reply.read() or "null")


def wait_for(what, attempt):
    for _ in range(300):
        if found := attempt():
            return found
        time.sleep(0.1)
    raise SystemExit(f"gave up waiting for {what}")


def sign_in(name):
    def attempt():
        client = Client()
        try:
            client.call("account/sign_in", email=f"{name}@example.com", password=PASSWORD)
        except urllib.error.URLError:
            return None
        return client

    return wait_for(f"{name} to sign in", attempt)


def sign_up(name, server_log):
    def mailed_code():
        with open(server_log) as log:
            return re.search(rf"{name}@example\.com.*?mail:   (\S+)\n", log.read(), re.DOTALL)

    student = Client()
    details = {"name": name, "email": f"{name}@example.com", "password": PASSWORD}
    student.call("account/join", **details, code=None)
    student.call("account/join", **details, code=wait_for("a code", mailed_code)[1])
    return student


@contextlib.contextmanager
def serving(folder):
    """Runs the server on the data in folder/data, and gives the path of its log."""
    settings = os.environ | {
        "DATA": f"{folder}/data",
        "SMTP": "log",
        "ADMIN_EMAIL": "admin@example.com",
        "ADMIN_PASSWORD": PASSWORD,
    }
    with open(f"{folder}/log", "w") as output:
        server = subprocess.Popen([os.environ["PROGRAM"]], env=settings, stdout=output, stderr=output)
        try:
            yield output.name
        finally:
            server.terminate()
            server.wait()
