"""Starts and calls the built server, for the scripts in this folder."""
import contextlib
import json
import os
import subprocess
import time
import urllib.request
import uuid

LOGIN = {"email": "manager@example.com", "password": "a-long-enough-password"}


def new_browser():
    return urllib.request.build_opener(
        urllib.request.HTTPCookieProcessor(), urllib.request.ProxyHandler({})
    )


manager, colleague = new_browser(), new_browser()


def call(route, by=manager, **arguments):
    headers = {"content-type": "application/json", "idempotency-key": str(uuid.uuid4())}
    address = f"{os.environ['URL']}/_calls/{route}"
    request = urllib.request.Request(address, json.dumps(arguments).encode(), headers)
    with by.open(request, timeout=30) as reply:
        return json.load(reply)


def wait_for_server():
    for _ in range(300):
        try:
            return manager.open(f"{os.environ['URL']}/healthz", timeout=5).close()
        except OSError:
            time.sleep(0.1)
    raise SystemExit("The server didn't start.")


@contextlib.contextmanager
def serving():
    settings = {"ADMIN_EMAIL": LOGIN["email"], "ADMIN_PASSWORD": LOGIN["password"], "SMTP": "log"}
    with open("server.log", "w") as log:
        server = subprocess.Popen(
            [os.environ["PROGRAM"]], env={**os.environ, **settings}, stdout=log, stderr=log
        )
    try:
        wait_for_server()
        call("account/sign_in", **LOGIN)
        yield
    finally:
        server.terminate()
        server.wait()
