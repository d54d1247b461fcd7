#!/usr/bin/env -S python3 -B
# Stops a real terminal's output with Ctrl-S. The sound and the commands have to go on, and the
# messages have to follow Ctrl-Q in order.
import os
import pty

from harness import TEXTBOOK_HEADINGS, Listener, start_server, stop_server, write_book

CTRL_S, CTRL_Q = b"\x13", b"\x11"

write_book(30, headings=TEXTBOOK_HEADINGS)
server = start_server()
student, terminal = pty.openpty()
listener = Listener(stdin=terminal, stderr=terminal)
for phrase, keys in [(3, CTRL_S + b"w\n"), (4, b"g14 w\n"), (20, CTRL_Q)]:
    listener.wait_for_phrase(phrase)
    os.write(student, keys)

assert listener.wait_for_exit(40) == 0
assert listener.phrases == [*range(5), *range(18, 30)] and set(listener.sizes) == {16_000}
assert listener.longest_gap < 1
messages = [line for line in os.read(student, 4_096).splitlines() if line.startswith(b"page")]
assert messages == [b"page 11: Cells", b"page 15: Cells, The nucleus"], messages
stop_server(server)
