"""Starts the built server, and calls it as its page does."""
import contextlib
import json
import os
import re
import subprocess
import tempfile
import time
import urllib.error
import urllib.request
import uuid
import zipfile
from pathlib import Path

URL = os.environ["URL"]
PASSWORD = "a long enough password"


class Person:
    cookie = ""

    def call(self, export, **arguments):
        headers = {
            "content-type": "application/json",
            "cookie": self.cookie,
            "idempotency-key": str(uuid.uuid4()),
            "origin": URL,
        }
        body = json.dumps(arguments, ensure_ascii=False).encode()
        request = urllib.request.Request(f"{URL}/_calls/{export}", body, headers)
        try:
            with urllib.request.urlopen(request, timeout=30) as reply:
                self.cookie = reply.headers.get("set-cookie", self.cookie).split(";")[0]
                return json.load(reply)
        except urllib.error.HTTPError as refusal:
            raise SystemExit(f"{export}: {refusal.code} {refusal.read().decode()}")


def wait_for(what, find):
    for _ in range(1500):
        if found := find():
            return found
        time.sleep(0.02)
    raise SystemExit(f"gave up waiting for {what}")


def is_serving():
    try:
        return urllib.request.urlopen(f"{URL}/healthz", timeout=5).status == 200
    except OSError:
        return False


def signed_in(name):
    person = Person()
    person.call("account/sign_in", email=f"{name}@example.com", password=PASSWORD)
    return person


def sign_up(number, log):
    student, email = Person(), f"student{number}@example.com"
    details = {"name": f"Student {number}", "email": email, "password": PASSWORD}
    student.call("account/join", **details)
    pattern = re.compile(re.escape(email) + r".*?mail: +(\w{4}-\w{4}-\w{4})", re.S)
    code = wait_for("a code", lambda: pattern.search(log.read_text()))[1]
    student.call("account/join", **details, code=code)
    return student


@contextlib.contextmanager
def serving(zipped_data=None):
    """Gives the path of the server's log."""
    with tempfile.TemporaryDirectory() as folder:
        if zipped_data:
            zipfile.ZipFile(zipped_data).extractall(Path(folder, "data"))
        log = Path(folder, "log")
        settings = {"ADMIN_EMAIL": "admin@example.com", "ADMIN_PASSWORD": PASSWORD, "SMTP": "log"}
        with log.open("w") as output:
            server = subprocess.Popen(
                os.environ["PROGRAM"],
                cwd=folder,
                env=os.environ | settings,
                stdout=output,
                stderr=output,
            )
        try:
            wait_for("the server", is_serving)
            yield log
        except BaseException:
            print(log.read_text()[-2000:])
            raise
        finally:
            server.kill()
            server.wait()
