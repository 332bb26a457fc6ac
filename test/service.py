"""Starts the built program for the scripts beside this file, and calls it."""
import contextlib
import json
import os
import subprocess
import time
import urllib.error
import urllib.request

ADMIN_TOKEN = "an-admin-token-for-scripts"


class Service:
    def __init__(self, port):
        self.url = f"http://127.0.0.1:{port}"

    def call(self, method, path, body=None, token=ADMIN_TOKEN):
        """Returns the status and the JSON of the reply."""
        request = urllib.request.Request(
            self.url + path,
            data=None if body is None else json.dumps(body).encode(),
            headers={"Authorization": f"Bearer {token}", "Content-Type": "application/json"},
            method=method,
        )
        try:
            reply = urllib.request.urlopen(request, timeout=130)
        except urllib.error.HTTPError as refusal:
            reply = refusal
        with reply:
            return reply.status, json.loads(reply.read() or "null")

    def get(self, path):
        status, body = self.call("GET", path)
        assert status == 200, (path, status, body)
        return body

    def timed(self, path):
        started = time.monotonic()
        reply = self.get(path)
        print(f"{path[:40]}: {time.monotonic() - started:.1f} s")
        return reply

    def register(self, name):
        return self.call("POST", "/accounts", {"name": name, "role": "machine"})[1]

    def pages(self, link, field="number"):
        """Returns a list for each of a link's pages, with one field of each row."""
        found, after = [], ""
        while after is not None:
            page = self.get(f"{link}&after={after}")
            found.append([row[field] for row in page["items"]])
            after = page.get("next")
        return found

    def listed(self, link, field="number"):
        return [value for page in self.pages(link, field) for value in page]


@contextlib.contextmanager
def running(copy=0):
    port = int(os.environ["PORT"]) + copy
    settings = dict(os.environ, PORT=str(port), ADMIN_TOKEN=ADMIN_TOKEN)
    program = subprocess.Popen([os.environ["PROGRAM"]], env=settings)
    try:
        service = Service(port)
        deadline = time.monotonic() + 60
        while not is_up(service):
            assert program.poll() is None and time.monotonic() < deadline, "it didn't start"
            time.sleep(0.1)
        yield service
    finally:
        program.terminate()
        program.wait()


def is_up(service):
    try:
        urllib.request.urlopen(service.url + "/healthz", timeout=5).close()
        return True
    except OSError:
        return False


def psql(command, rows=""):
    arguments = ["psql", "-q", os.environ["DATABASE_URL"], "-c", command]
    subprocess.run(arguments, input=rows, text=True, check=True)


@contextlib.contextmanager
def within(seconds):
    started = time.monotonic()
    yield
    took = time.monotonic() - started
    assert took < seconds, f"it took {took:.1f} s"
