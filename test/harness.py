"""Starts the built broker and talks to it, for the scripts in test/ and slow/."""
import contextlib
import hashlib
import hmac
import os
import resource
import selectors
import shutil
import signal
import socket
import subprocess
import sys
import tempfile
import time

PORT = int(os.environ["PORT"])
SHOP_TOKEN = "the-shop-s-secret-token"
SHOPPER_KEY = "the-key-that-signs-shoppers"
SHOP = f"SHOP {SHOP_TOKEN}"


class Client:
    def __init__(self, sign_in=None):
        self.socket = socket.create_connection(("127.0.0.1", PORT), timeout=60)
        self.unread = b""
        if sign_in:
            assert self.ask(sign_in) == "OK"

    def line(self):
        while b"\n" not in self.unread:
            data = self.socket.recv(1 << 16)
            assert data, "the broker hung up"
            self.unread += data
        line, self.unread = self.unread.split(b"\n", 1)
        return line.decode()

    def send(self, *requests):
        self.socket.sendall("".join(f"{request}\n" for request in requests).encode())

    def ask(self, request):
        self.send(request)
        return self.line()


def hello(name):
    signature = hmac.new(SHOPPER_KEY.encode(), name.encode(), hashlib.sha256).hexdigest()
    return f"SHOPPER {name} {signature}"


def shop():
    return Client(SHOP)


def shopper(name):
    return Client(hello(name))


def reply(app, request):
    """Sends a request, and skips any notices and questions that come before its reply."""
    app.send(request)
    while (line := app.line()).startswith(("NOTICE ", "CONFIRM ")):
        pass
    return line


def line_up(count, terms="coat * * 5000"):
    """Has s1, s2 and so on watch the same thing, so that each has their own number as a ticket."""
    crowd = [shopper(f"s{n + 1}") for n in range(count)]
    for n, app in enumerate(crowd):
        assert app.ask(f"WATCH {terms}") == f"OK {n + 1}"
    return crowd


def expect_wave(told, others, notice):
    for client in told:
        assert client.line().endswith(notice)
    expect_silence(told + others)


def expect_silence(clients, seconds=0.3):
    with selectors.DefaultSelector() as selector:
        for client in clients:
            assert client.unread == b""
            selector.register(client.socket, selectors.EVENT_READ)
        assert selector.select(seconds) == [], "there were too many notices"


def limit_files(count):
    resource.setrlimit(resource.RLIMIT_NOFILE, (count, count))


def launch(
    pause="1h", lapse_after="24h", warm_up="0s", port=PORT, max_files=None, stderr=None, **variables
):
    """A variable that's given as None is left unset."""
    # By default the pause is never over during a run, however slow the machine is.
    times = ["--pause", pause, "--lapse-after", lapse_after, "--warm-up", warm_up]
    secrets = {"SHOP_TOKENS": f"shop:{SHOP_TOKEN}", "SHOPPER_KEY": SHOPPER_KEY}
    environment = {**os.environ, **secrets, **variables}
    return subprocess.Popen(
        [os.environ["PROGRAM"], "--listen", f"127.0.0.1:{port}", *times],
        env={name: value for name, value in environment.items() if value is not None},
        stdout=subprocess.PIPE,
        stderr=stderr,
        preexec_fn=max_files and (lambda: limit_files(max_files)),
    )


def start(**settings):
    broker = launch(**settings)
    assert broker.stdout.readline().startswith(b"listening on")
    return broker


@contextlib.contextmanager
def running(keep_data=False, **settings):
    """Runs a broker for a block or a test, and then kills it."""
    if not keep_data:
        shutil.rmtree("data", ignore_errors=True)
    broker = start(**settings)
    try:
        yield broker
    finally:
        broker.kill()
        broker.wait()


def shut_down(broker):
    broker.terminate()
    assert broker.wait(20) == 0


@contextlib.contextmanager
def stalled(broker):
    """Stops the broker, so that it finds all at once whatever is sent meanwhile."""
    broker.send_signal(signal.SIGSTOP)
    os.waitpid(broker.pid, os.WUNTRACED)
    yield
    broker.send_signal(signal.SIGCONT)


def allow_many_sockets():
    _, most_files = resource.getrlimit(resource.RLIMIT_NOFILE)
    limit_files(most_files)


def timed(test):
    began = time.monotonic()
    test()
    print(f"{test.__name__}: {time.monotonic() - began:.1f} s", flush=True)


def run(*tests):
    """Runs the tests in a new folder, or just those that are named on the command line."""
    allow_many_sockets()
    with tempfile.TemporaryDirectory() as folder:
        os.chdir(folder)
        for test in tests:
            if test.__name__ in sys.argv[1:] or not sys.argv[1:]:
                timed(test)
