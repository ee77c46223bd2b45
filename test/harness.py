"""What the scripts share. The runner sets PROGRAM and PORT."""
import os
import socket
import subprocess
import threading
import time

PORT = int(os.environ["PORT"])


class Server:
    def __init__(self, folder, **settings):
        self.environment = os.environ | settings
        self.command = [os.environ["PROGRAM"], "--listen", f"127.0.0.1:{PORT}", "--data", folder]

    def start(self, log=None):
        """Returns whether it's listening."""
        self.process = subprocess.Popen(
            self.command, stdout=subprocess.PIPE, stderr=log, env=self.environment
        )
        return self.process.stdout.readline().startswith(b"listening")

    def stop(self):
        self.process.terminate()
        assert self.process.wait(60) == 0

    def __enter__(self):
        assert self.start()
        return self

    def __exit__(self, *_):
        self.process.kill()
        self.process.wait()


class Client:
    def __init__(self):
        self.socket = socket.create_connection(("127.0.0.1", PORT), timeout=120)
        self.replies = self.socket.makefile()

    def read(self):
        return self.replies.readline().rstrip("\n")

    def ask(self, request):
        self.socket.sendall(f"{request}\n".encode())
        return self.read()

    def expect(self, request, expected="OK"):
        start = time.monotonic()
        reply = self.ask(request)
        assert reply == expected, f"{request[:60]} gave {reply[:200]!r}, not {expected[:200]!r}"
        if (elapsed := time.monotonic() - start) > 0.5:
            print(f"{elapsed:.1f} s: {request[:30]}", flush=True)

    def ask_all(self, requests):
        """Sends the requests without waiting for their replies."""
        text = "".join(f"{request}\n" for request in requests).encode()
        sender = threading.Thread(target=self.socket.sendall, args=[text])
        sender.start()
        replies = [self.read() for _ in requests]
        sender.join()
        return replies

    def finish(self, data):
        """Sends these bytes, closes the sending side, and returns all of the replies."""

        def send():
            self.socket.sendall(data)
            self.socket.shutdown(socket.SHUT_WR)

        sender = threading.Thread(target=send)
        sender.start()
        replies = self.replies.read().splitlines()
        sender.join()
        return replies

    def commit(self, edits):
        assert set(self.ask_all(["BEGIN", *edits])) == {"OK"}
        self.expect("COMMIT")

    def register_a_million(self, point_of):
        for first in range(0, 1_000_000, 5_000):
            batch = ("a%d %d %d" % (i, *point_of(i)) for i in range(first, first + 5_000))
            self.expect("REGISTER " + " ".join(batch))


def comb(number):
    """A zone of 100,000 corners, nearly all of whose edges are a million long and side by side.
    Its teeth start further east the lower they are, which is the worst order for a sweep."""
    bottom = number * 200_000
    corners = [(2_000_000, bottom), (2_000_000, bottom + 199_996)]
    for tooth in reversed(range(49_999)):
        y = bottom + tooth * 4
        corners += [(-y // 4, y + 2), (1_000_000, y)]
    return " ".join(f"{x} {y}" for x, y in corners)
