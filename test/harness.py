"""Starts the built server, and calls it, for the scripts beside this file."""
import contextlib
import dataclasses
import datetime
import http.client
import json
import os
import subprocess
import threading
import time

ADMIN_TOKEN = "a-token-for-this-script"

# Day 0 is two days off, so it hasn't passed in any time zone, even if midnight comes during a run.
START = datetime.date.today() + datetime.timedelta(days=2)

this_thread = threading.local()


def day(number):
    return str(START + datetime.timedelta(days=number))


def connection():
    """Returns this thread's own connection, which stays open between its requests."""
    if not hasattr(this_thread, "connection"):
        opened = http.client.HTTPConnection("127.0.0.1", int(os.environ["PORT"]), timeout=60)
        opened.connect()
        this_thread.connection = opened
    return this_thread.connection


def send(method, path, body=None, token=ADMIN_TOKEN):
    """Returns the reply's status and its JSON."""
    headers = {"authorization": f"Bearer {token}", "content-type": "application/json"}
    connection().request(method, path, None if body is None else json.dumps(body), headers)
    reply = connection().getresponse()
    return reply.status, json.loads(reply.read() or "null")


def call(method, path, body=None, token=ADMIN_TOKEN, expect=(200, 201, 204)):
    status, reply = send(method, path, body, token)
    assert status in expect, (method, path, status, reply)
    return reply


@dataclasses.dataclass
class Agent:
    id: int
    token: str

    def speak_for(self, household):
        call("PUT", f"/households/{household}/accounts/{self.id}")

    def set_terms(self, household, terms, expect=(200,)):
        return call("PATCH", f"/households/{household}/terms", terms, self.token, expect)


def add_agent():
    account_id = call("POST", "/accounts", {"name": "agent", "role": "member"})["id"]
    return Agent(account_id, call("POST", f"/accounts/{account_id}/token")["token"])


def wait_for_server():
    for _ in range(600):
        try:
            return call("GET", "/chains")
        except OSError:
            time.sleep(0.1)
    raise SystemExit("the server didn't start")


@contextlib.contextmanager
def running_server():
    env = {**os.environ, "ADMIN_TOKEN": ADMIN_TOKEN}
    with open("server.log", "w") as log:
        server = subprocess.Popen([os.environ["PROGRAM"]], env=env, stdout=log, stderr=log)
        try:
            wait_for_server()
            with contextlib.closing(connection()):
                yield
        finally:
            server.terminate()
            server.wait()
