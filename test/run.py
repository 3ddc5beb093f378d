#!/usr/bin/env python3
"""Checks the built server on real sockets and files."""
import http.client
import json
import os
import subprocess

PASSWORD = "a long password"


def start():
    settings = {**os.environ, "REGISTRAR_NAME": "registrar", "REGISTRAR_PASSWORD": PASSWORD}
    server = subprocess.Popen([os.environ["PROGRAM"]], env=settings, stdout=subprocess.PIPE)
    assert server.stdout.readline(), "the server didn't start"
    return server


def call(token, method, path, body=None, status=200):
    headers = {"content-type": "application/json"}
    if token:
        headers["authorization"] = f"Bearer {token}"
    connection = http.client.HTTPConnection("127.0.0.1", int(os.environ["PORT"]), timeout=60)
    connection.request(method, path, None if body is None else json.dumps(body), headers)
    reply = connection.getresponse()
    text = reply.read()
    connection.close()
    assert reply.status == status, f"{method} {path}: {reply.status} {text[:300]}"
    return json.loads(text) if text else None


server = start()
try:
    registrar = call(None, "POST", "/login", {"name": "registrar", "password": PASSWORD})["token"]
    call(registrar, "PUT", "/hapu/kereru", {"name": "Ngāti Kererū", "founders": [{"name": "Tūhoro"}]})

    server.kill()
    server.wait()
    server = start()
    assert call(registrar, "GET", "/hapu")["hapu"][0]["name"] == "Ngāti Kererū"

    server.terminate()
    assert server.wait(10) == 0, "the server didn't stop cleanly"
finally:
    server.kill()
