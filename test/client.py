"""Starts the built server and calls it, for the scripts beside this file. Each script is given
PROGRAM and PORT, and starts in an empty folder."""
import http.client
import json
import os
import subprocess
import threading

LONGEST_NOTE = "x" * 2000
PASSWORD = "a long password"

this_thread = threading.local()


class Floor:
    """Runs the server for the length of a `with` block, with one person signed in for each role."""

    def __enter__(self):
        self._start()
        try:
            self.admin = log_in("admin")
            self.tester = hire(self.admin, "tester")
            self.repairer = hire(self.admin, "repairer")
            self.engineer = hire(self.admin, "engineer")
        except BaseException:
            self._kill()
            raise
        return self

    def __exit__(self, *_):
        self._kill()

    def kill_and_restart(self):
        self._kill()
        self._start()

    def stop_cleanly(self):
        self._server.terminate()
        assert self._server.wait(30) == 0, "the server didn't stop cleanly"

    def _start(self):
        settings = {**os.environ, "ADMIN_NAME": "admin", "ADMIN_PASSWORD": PASSWORD}
        with open("server.log", "a") as log:
            self._server = subprocess.Popen(
                [os.environ["PROGRAM"]], env=settings, stdout=subprocess.PIPE, stderr=log
            )
        assert self._server.stdout.readline(), "the server didn't start"
        connect()

    def _kill(self):
        self._server.kill()
        self._server.wait()


def connect():
    """Each thread needs a connection of its own, which it keeps for all its calls."""
    port = int(os.environ["PORT"])
    this_thread.connection = http.client.HTTPConnection("127.0.0.1", port, timeout=60)


def call(token, method, path, body=None, if_match=None):
    headers = {"content-type": "application/json"}
    if if_match:
        headers["if-match"] = if_match
    if token:
        headers["authorization"] = f"Bearer {token}"
    connection = this_thread.connection
    connection.request(method, path, None if body is None else json.dumps(body), headers)
    response = connection.getresponse()
    text = response.read()
    assert response.status < 300, (method, path, response.status, text)
    return json.loads(text) if text else None


def etag_of(token, path):
    this_thread.connection.request("GET", path, headers={"authorization": f"Bearer {token}"})
    response = this_thread.connection.getresponse()
    response.read()
    return response.headers["etag"]


def log_in(name):
    return call(None, "POST", "/login", {"name": name, "password": PASSWORD})["token"]


def hire(admin, role):
    call(admin, "POST", "/people", {"name": role, "password": PASSWORD, "role": role})
    return log_in(role)
