#!/usr/bin/env python3
"""Runs the built server, on real sockets and files. PROGRAM is its path, and PORT a free port."""
import http.client
import json
import os
import subprocess

PASSWORD = "a long password"


class Server:
    def __enter__(self):
        self.start()
        return self

    def __exit__(self, *_):
        self.kill()

    def start(self):
        settings = dict(os.environ, HEAD_CLERK_NAME="head", HEAD_CLERK_PASSWORD=PASSWORD)
        self.process = subprocess.Popen(
            [os.environ["PROGRAM"]], env=settings, stdout=subprocess.PIPE
        )
        assert self.process.stdout.readline(), "the server didn't start"
        self.connection = http.client.HTTPConnection("127.0.0.1", os.environ["PORT"], timeout=60)

    def kill(self):
        self.connection.close()
        self.process.kill()
        self.process.wait()

    def call(self, token, method, path, body=None):
        headers = {"content-type": "application/json"} if body is not None else {}
        if token:
            headers["authorization"] = f"Bearer {token}"
        self.connection.request(method, path, None if body is None else json.dumps(body), headers)
        reply = self.connection.getresponse()
        text = reply.read()
        assert reply.status < 300, (method, path, reply.status, text[:500])
        return json.loads(text) if text else None

    def token(self, path, name):
        return self.call(None, "POST", path, {"name": name, "password": PASSWORD})["token"]


def main():
    with Server() as server:
        clerk = server.token("/login", "head")
        proposal = {"action": "Ban fireworks", "place": "England", "actor": "Parliament"}
        assert server.call(clerk, "POST", "/petitions", proposal)["number"] == 1

        server.kill()
        server.start()
        assert server.call(clerk, "POST", "/petitions", proposal)["number"] == 2

        server.process.terminate()
        assert server.process.wait(20) == 0, "the server didn't stop cleanly"


if __name__ == "__main__":
    main()
