#!/usr/bin/env -S python3 -B
# Stops listeners whose players haven't read for 10 s, which only real pipes can show. Each has to
# end within 5 s, by its signal, or with 1 if the player was closed.
import signal
import time
from subprocess import DEVNULL

from harness import narrate, start_listener, start_server, stop_server

SIGNALS = [signal.SIGINT, signal.SIGTERM, signal.SIGHUP]

# The listeners would otherwise ignore any that this script was started to ignore.
for number in SIGNALS:
    signal.signal(number, signal.SIG_DFL)

narrate("Each cell eats and grows.\n" * 20)
server = start_server()
signaled = {number: start_listener(options=[], stdin=DEVNULL) for number in SIGNALS}
closed = start_listener(options=[], stdin=DEVNULL)
time.sleep(10)

# Each leaves its bookmark, so none gives a warning.
for number, listener in signaled.items():
    listener.send_signal(number)
    assert listener.wait(5) == -number and listener.stderr.read() == b""

closed.stdout.close()
assert closed.wait(5) == 1 and closed.stderr.read() == b"error: \"standard output\": it's closed\n"
stop_server(server)
