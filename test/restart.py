#!/usr/bin/env -S python3 -B
# Plays a made-up book twice through the built program, and kills the server during the second
# time. The student has to hear the same speech.
import time
from subprocess import DEVNULL

from harness import Listener, narrate, start_server, stop_server

narrate(
    "# Cells\nMost are too small to see, but each one eats and grows. Then it divides in two.\n"
)
server = start_server()
calm = Listener(stdin=DEVNULL)
assert calm.wait_for_exit(50) == 0 and len(calm.speech) > 30_000

interrupted = Listener(stdin=DEVNULL)
time.sleep(0.5)
server.kill()
server.wait()
time.sleep(3)
server = start_server()
assert interrupted.wait_for_exit(50) == 0 and interrupted.speech == calm.speech
stop_server(server)
