#!/usr/bin/env -S python3 -B
# Gives the listener a full pipe for its messages. The sound has to go on, and a signal has to leave
# the bookmark and end it within 5 s.
import fcntl
import os
import signal
import time

from harness import ANN, Listener, resumes_at, start_server, stop_server, write_book


def full_pipe():
    reader, writer = os.pipe()
    os.write(writer, bytes(fcntl.fcntl(writer, fcntl.F_GETPIPE_SZ)))
    return reader, writer


write_book(30)
server = start_server()

_, writer = full_pipe()
listener = Listener(stderr=writer)
listener.wait_for_phrase(3)
listener.enter(b"x")
listener.wait_for_phrase(6)
listener.process.terminate()
assert listener.wait_for_exit(5) == -signal.SIGTERM
assert listener.longest_gap < 1 and resumes_at(ANN) == 6

# Only the newest of too many messages are dropped, and the rest are printed even after a q.
reader, writer = full_pipe()
listener = Listener(stderr=writer)
os.close(writer)
listener.wait_for_phrase(0)
listener.enter(b"w" + b"r" * 150_000)
listener.wait_for_phrase(1)
listener.enter(b"q")
time.sleep(1)
with open(reader, "rb") as pipe:
    first, *rest = pipe.read().lstrip(b"\0").splitlines()

assert listener.wait_for_exit(5) == 0 and listener.longest_gap < 1
assert first == b"no page: no heading" and set(rest) == {b"nothing to return to"}
assert 100_000 <= len(rest) < 100_100

stop_server(server)
