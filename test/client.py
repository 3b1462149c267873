"""Starts the built server and calls it, for the scripts beside this file."""
import http.client
import json
import os
import subprocess
import threading

LONGEST_NOTE = "x" * 2000
PASSWORD = "a long password"

this_thread = threading.local()


def start():
    settings = {**os.environ, "ADMIN_NAME": "admin", "ADMIN_PASSWORD": PASSWORD}
    with open("server.log", "a") as log:
        server = subprocess.Popen(
            [os.environ["PROGRAM"]], env=settings, stdout=subprocess.PIPE, stderr=log
        )
    assert server.stdout.readline(), "the server didn't start"
    connect()
    return server


def connect():
    """Each thread needs a connection of its own, which it keeps for all its calls."""
    port = int(os.environ["PORT"])
    this_thread.connection = http.client.HTTPConnection("127.0.0.1", port, timeout=60)


def call(token, method, path, body=None, if_match=None):
    headers = {"content-type": "application/json"}
    if if_match:
        headers["if-match"] = if_match
    if token:
        headers["authorization"] = f"Bearer {token}"
    connection = this_thread.connection
    connection.request(method, path, None if body is None else json.dumps(body), headers)
    response = connection.getresponse()
    text = response.read()
    assert response.status < 300, (method, path, response.status, text)
    return json.loads(text) if text else None


def etag_of(token, path):
    this_thread.connection.request("GET", path, headers={"authorization": f"Bearer {token}"})
    response = this_thread.connection.getresponse()
    response.read()
    return response.headers["etag"]


def log_in(name):
    return call(None, "POST", "/login", {"name": name, "password": PASSWORD})["token"]


def hire(admin, role):
    call(admin, "POST", "/people", {"name": role, "password": PASSWORD, "role": role})
    return log_in(role)
