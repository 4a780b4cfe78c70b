"""What the scripts that run the built server have in common."""
import itertools
import json
import os
import resource
import socket
import subprocess
import tempfile
import time
from concurrent.futures import ThreadPoolExecutor

PROGRAM = os.path.abspath(os.environ["PROGRAM"])
PORT = int(os.environ["PORT"])

ETHERNET = (socket.IPPROTO_TCP, socket.TCP_MAXSEG, 1460)
SMALL_WINDOW = (socket.SOL_SOCKET, socket.SO_RCVBUF, 4096)

_, most_files = resource.getrlimit(resource.RLIMIT_NOFILE)
resource.setrlimit(resource.RLIMIT_NOFILE, (most_files, most_files))


# ## Recipes and requests

HEADER_AND_LINES = [{"name": "header"}, {"name": "line", "count_from": "header"}]
PAID_ORDER = HEADER_AND_LINES + [{"name": "payment"}]
FUNDED_ORDER = HEADER_AND_LINES + [{"name": "funding", "kinds": ["payment", "approval"], "or_more": True}]


def needs_of_size(count, kinds, name_size):
    """A line, and then needs that no part will come for, so that each is in the report."""

    def name(*numbers):
        return ".".join(map(str, numbers)).ljust(name_size, "x")

    others = [{"name": name(i), "kinds": [name(i, j) for j in range(kinds)]} for i in range(count - 1)]
    return [{"name": "line"}] + others


WIDEST = needs_of_size(64, 16, 64)


def declaration(recipe, needs, timeout_ms=4_000, **more):
    return dict(op="declare", recipe=recipe, needs=needs, timeout_ms=timeout_ms, **more)


def revision(recipe, version, needs, timeout_ms):
    return dict(op="revise", recipe=recipe, version=version, needs=needs, timeout_ms=timeout_ms)


def put_request(recipe, kind, id, keys, **more):
    return dict(op="put", recipe=recipe, kind=kind, id=id, keys=keys, **more)


def amendment(request, **changes):
    return dict(request, op="amend", **changes)


def lone_line(recipe, id, **more):
    """A line whose id is its only key, so that it starts a set."""
    return put_request(recipe, "line", f"{id}", [f"{id}"], **more)


def part_of_x(number, size, count=1):
    """A part for the recipe of `declare_x`. Each run of `count` numbers makes a bundle."""
    return put_request("x", "a", f"{number}", [f"{number // count}"], body="x" * size)


def longest_key(i, j):
    return f"{i}.{j}".ljust(128, "k")


def heavy_line(i):
    """A line with the most keys that a part may have, and the longest."""
    return put_request("o", "line", f"{i}", [longest_key(i, j) for j in range(1000)])


def encode(request):
    return json.dumps(request, separators=(",", ":")).encode()


# ## Clients and the server


class Client:
    def __init__(self, *options):
        """Each option is the arguments for a call of setsockopt."""
        self.socket = socket.socket()
        for option in options:
            self.socket.setsockopt(*option)
        self.socket.settimeout(60)
        self.socket.connect(("127.0.0.1", PORT))
        self.file = self.socket.makefile("rwb")

    def close(self):
        self.file.close()
        self.socket.close()

    def write(self, data):
        self.file.write(data)
        self.file.flush()

    def send(self, **request):
        self.write(encode(request) + b"\n")

    def receive(self):
        line = self.file.readline()
        if not line.endswith(b"\n"):
            raise ConnectionError("the server closed the connection")
        return json.loads(line)

    def call(self, **request):
        self.send(**request)
        return self.receive()

    def expect_ok(self, **request):
        reply = self.call(**request)
        assert reply["ok"], (request["op"], reply)
        return reply

    def stats(self, recipe):
        return self.expect_ok(op="stats", recipe=recipe)["stats"]


class Server:
    """Runs the built server in a new folder, for as long as a `with` lasts."""

    def __init__(self, megabytes=None, flags=()):
        self.megabytes, self.flags, self.folder = megabytes, flags, tempfile.mkdtemp(dir=".")

    def __enter__(self):
        self.start()
        return self

    def __exit__(self, *_):
        self.kill()

    def start(self):
        command = [PROGRAM, "--listen", f"127.0.0.1:{PORT}", *self.flags]
        limit = {"STET_MEMORY": f"{self.megabytes}M"} if self.megabytes else {}
        self.process = subprocess.Popen(command, cwd=self.folder, stdout=subprocess.PIPE, env=os.environ | limit)
        assert self.process.stdout.readline().startswith(b"listening")

    def kill(self):
        self.process.kill()
        self.process.wait()

    def kill_and_restart(self):
        self.kill()
        self.start()

    def shut_down(self):
        self.process.terminate()
        assert self.process.wait(30) == 0


# ## What clients do


def together(work, clients=32):
    """Has many clients do the work at once, and joins the lists that they return."""
    with ThreadPoolExecutor(clients) as pool:
        return [item for share in pool.map(lambda _: work(Client()), range(clients)) for item in share]


def send_until_full(request_for, limit=1_000_000):
    """Sends numbered requests until the server is full, and returns those that it accepted."""
    numbers = itertools.count()

    def send(client):
        accepted = []
        while (number := next(numbers)) < limit:
            request = request_for(number)
            if not (reply := client.call(**request))["ok"]:
                assert reply["error"] == "full", reply
                break
            accepted.append(request)
        return accepted

    return together(send)


def declare_x(client, count=1):
    client.expect_ok(**declaration("x", [{"name": "a", "count": count}], timeout_ms=600_000))


def names(parts):
    return sorted((part["kind"], part["id"]) for part in parts)


def consume(client, recipe):
    """Takes and acknowledges bundles until none is ready, and returns the names of each one's parts."""
    bundles = []
    while delivery := client.expect_ok(op="take", recipe=recipe, lease_ms=600_000)["delivery"]:
        bundles.append(names(delivery["parts"]))
        assert client.call(op="ack", receipt=delivery["receipt"]) == {"ok": True}
    return bundles


def status(client, request):
    reply = client.call(**request)
    return "duplicate" if reply.get("duplicate") else reply.get("status") or reply["error"]


def fill(client, request_for):
    """Sends numbered requests one at a time until the server is full, and returns how many it accepted."""
    for number in itertools.count():
        if not (reply := client.call(**request_for(number)))["ok"]:
            assert reply["error"] == "full", reply
            return number


def open_until_turned_away(most=10_000):
    clients = []
    while len(clients) < most:
        client = Client(ETHERNET, SMALL_WINDOW)
        if not (reply := client.call(op="stats", recipe="x"))["ok"]:
            assert reply["error"] == "full", reply
            break
        clients.append(client)
    return clients


def wait_until_none_is_open(recipe):
    deadline = time.monotonic() + 45
    while count := Client().stats(recipe)["open"]:
        assert time.monotonic() < deadline, f"{count} sets never expired"
        time.sleep(0.1)
