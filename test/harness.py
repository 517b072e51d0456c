"""What the scripts share. They run the built server, on real sockets and files. PROGRAM is its path,
and PORT a free port. This file has no #! line, so it isn't run as a script itself."""
import http.client
import itertools
import json
import os
import random
import subprocess
import time

PASSWORD = "a long password"

# Set PETITIONS to try a larger catalog by hand.
PETITIONS = int(os.environ.get("PETITIONS", 1500))
WORDS = [f"w{n}" for n in range(20_000)]
FREQUENCIES = list(itertools.accumulate(1 / (rank + 10) for rank in range(len(WORDS))))
rng = random.Random(1)


class Server:
    def __enter__(self):
        self.start()
        return self

    def __exit__(self, *_):
        self.kill()

    def start(self):
        settings = dict(os.environ, HEAD_CLERK_NAME="head", HEAD_CLERK_PASSWORD=PASSWORD)
        self.process = subprocess.Popen(
            [os.environ["PROGRAM"]], env=settings, stdout=subprocess.PIPE
        )
        assert self.process.stdout.readline(), "the server didn't start"
        self.connection = http.client.HTTPConnection("127.0.0.1", os.environ["PORT"], timeout=60)

    def kill(self):
        self.connection.close()
        self.process.kill()
        self.process.wait()

    def call(self, token, method, path, body=None, status=None):
        headers = {"content-type": "application/json"} if body is not None else {}
        if token:
            headers["authorization"] = f"Bearer {token}"
        self.connection.request(method, path, None if body is None else json.dumps(body), headers)
        reply = self.connection.getresponse()
        text = reply.read()
        is_expected = reply.status == status if status else reply.status < 300
        assert is_expected, (method, path, reply.status, text[:500])
        return json.loads(text) if text else None

    def token(self, path, name):
        return self.call(None, "POST", path, {"name": name, "password": PASSWORD})["token"]


def prose(size):
    """Text of this many characters, in which a few words are common and most are rare."""
    return " ".join(rng.choices(WORDS, cum_weights=FREQUENCIES, k=size))[:size]


def proposal(text, action=300, name=120, details=3000):
    return {
        "action": text(action), "place": text(name), "actor": text(name), "details": text(details)
    }


def potholes_in(place):
    return {"action": "Fix potholes", "place": place, "actor": "Government"}


def begin(server, citizen, draft):
    return "/interviews/" + server.call(citizen, "POST", "/interviews", draft)["id"]


def timed(label, work):
    began = time.monotonic()
    result = work()
    print(f"{label}: {time.monotonic() - began:.3f} s")
    return result
