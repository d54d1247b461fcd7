#!/usr/bin/env -S python3 -B
# Gives the listener a full disk for its sound, and then a closed pipe for its messages.
import os

from harness import (
    ANN, TEXTBOOK_HEADINGS, Listener, resumes_at, start_listener, start_server, stop_server,
    write_book,
)

write_book(30, headings=TEXTBOOK_HEADINGS)
server = start_server()
listener = Listener()
listener.wait_for_phrase(3)
listener.enter(b"q")
assert listener.wait_for_exit(5) == 0 and resumes_at(ANN) == 3

# No phrase begins, so the bookmark stays.
with open("/dev/full", "wb") as full_disk:
    process = start_listener(["--page", "15"], stdout=full_disk)

assert process.wait(5) == 1
assert process.stderr.read() == b'error: "standard output": the disk is full\n'
assert resumes_at(ANN) == 3

# The messages are lost, and the book goes on.
reader, writer = os.pipe()
os.close(reader)
listener = Listener(options=["--page", "15"], stderr=writer)
listener.wait_for_phrase(19)
listener.enter(b"w")
listener.enter(b"x")
assert listener.wait_for_exit(40) == 0
assert listener.phrases == [*range(18, 30)] and set(listener.sizes) == {16_000}
assert resumes_at(ANN) == 29

stop_server(server)
