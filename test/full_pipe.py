#!/usr/bin/env -S python3 -B
# Gives the listener a full pipe for its messages. The sound has to go on, and a signal has to leave
# the bookmark and end it within 5 s.
import fcntl
import os
import signal

from harness import ANN, Listener, resumes_at, start_server, stop_server, write_book


def full_pipe():
    reader, writer = os.pipe()
    os.write(writer, bytes(fcntl.fcntl(writer, fcntl.F_GETPIPE_SZ)))
    return reader, writer


write_book(30)
server = start_server()

_, writer = full_pipe()
listener = Listener(stderr=writer)
listener.wait_for_phrase(3)
listener.process.stdin.write(b"x\n")
listener.wait_for_phrase(6)
listener.process.terminate()
assert listener.wait_for_exit(5) == -signal.SIGTERM
assert listener.longest_gap < 1 and resumes_at(ANN) == 6

stop_server(server)
