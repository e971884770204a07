# What the scripts share: the built server, and people who call it.
import json, os, subprocess, tempfile, time
import urllib.error, urllib.request, uuid

PASSWORD = "a-long-password"
folder = tempfile.TemporaryDirectory()
log_path = os.path.join(folder.name, "log")


def log():
    with open(log_path) as file:
        return file.read()


def wait_for(find):
    deadline = time.monotonic() + 60
    while not (found := find()):
        assert time.monotonic() < deadline, "timed out"
        time.sleep(0.02)
    return found


def start(times_started):
    settings = {
        "DATA": os.path.join(folder.name, "data"),
        "ADMIN_EMAIL": "secretary@example.com",
        "ADMIN_PASSWORD": PASSWORD,
        "SMTP": "log",
    }
    with open(log_path, "a") as output:
        server = subprocess.Popen(
            [os.environ["PROGRAM"]], env=os.environ | settings, stdout=output, stderr=output
        )
    wait_for(lambda: log().count("listening on") >= times_started)
    return server


class Person:
    def __init__(self):
        self.browser = urllib.request.build_opener(
            urllib.request.ProxyHandler({}), urllib.request.HTTPCookieProcessor()
        )

    def call(self, path, **arguments):
        url = os.environ["URL"]
        headers = {"content-type": "application/json", "origin": url, "idempotency-key": str(uuid.uuid4())}
        request = urllib.request.Request(f"{url}/_calls/{path}", json.dumps(arguments).encode(), headers)
        try:
            with self.browser.open(request, timeout=60) as reply:
                return json.loads(reply.read() or "null")
        except urllib.error.HTTPError as refusal:
            raise RuntimeError(f"{path}: {refusal.read().decode()}") from None


def signed_in(email):
    person = Person()
    person.call("account/sign_in", email=email, password=PASSWORD)
    return person
