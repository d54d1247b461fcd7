#!/usr/bin/env -S python3 -B
# Holds a book through the built program, by a line of more than a million commands, until a real
# pipe's input ends. The student has to hear silence until then, and then the whole book.
from subprocess import DEVNULL

from harness import Listener, narrate, start_server, stop_server

narrate("# Cells\nThey are small.\n")

# The long line overfills the pipe, so the first `h` has been read before the server starts.
held = Listener()
held.enter(b"h\n" + b"hc" * 500_000 + b"h w")
server = start_server()

straight = Listener(stdin=DEVNULL)
assert straight.wait_for_exit(50) == 0 and len(straight.speech) > 5_000
assert not held.speech

held.process.stdin.close()
assert held.wait_for_exit(50) == 0 and held.speech == straight.speech
assert held.messages() == ["no page: Cells"]
stop_server(server)
