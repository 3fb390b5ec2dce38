"""Starts the built program and calls it, for the scripts beside this file."""
import contextlib
import datetime
import json
import os
import subprocess
import time
import urllib.error
import urllib.request
import uuid

TOKEN = "the-admin-token-for-scripts"


class Server:
    def __init__(self, port):
        self.url = f"http://127.0.0.1:{port}"

    def call(self, method, path, body=None):
        """Returns the reply's status and JSON."""
        request = urllib.request.Request(
            self.url + path,
            method=method,
            data=None if body is None else json.dumps(body, ensure_ascii=False).encode(),
            headers={
                "authorization": f"Bearer {TOKEN}",
                "content-type": "application/json",
                "idempotency-key": str(uuid.uuid4()),
            },
        )
        try:
            with urllib.request.urlopen(request, timeout=660) as reply:
                return reply.status, json.load(reply)
        except urllib.error.HTTPError as reply:
            return reply.code, json.load(reply)

    def expect(self, status, method, path, body=None):
        got, reply = self.call(method, path, body)
        assert got == status, (method, path, got, reply)
        return reply

    def get(self, path):
        return self.expect(200, "GET", path)

    def create(self, path, **body):
        return self.expect(201, "POST", path, body)


@contextlib.contextmanager
def running(port):
    settings = dict(os.environ, PORT=str(port), ADMIN_TOKEN=TOKEN)
    process = subprocess.Popen([os.environ["PROGRAM"]], env=settings)
    try:
        server = Server(port)
        deadline = time.monotonic() + 60
        while True:
            try:
                urllib.request.urlopen(server.url + "/healthz", timeout=5).close()
                break
            except OSError:
                assert process.poll() is None and time.monotonic() < deadline, "it didn't start"
                time.sleep(0.1)
        yield server
    finally:
        process.terminate()
        process.wait()


def note_time():
    """Returns a moment between the call before and the call after, by the clock that the database shares."""
    return datetime.datetime.now(datetime.timezone.utc).isoformat()


def timed(name, step):
    began = time.monotonic()
    result = step()
    print(f"{name}: {time.monotonic() - began:.2f} s", flush=True)
    return result
