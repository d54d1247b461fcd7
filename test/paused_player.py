#!/usr/bin/env -S python3 -B
# Types a w while a real pipe is holding up the listener's sound. Wherever the sound has got to,
# that has to count from the last phrase in the pipe.
import time

from harness import start_listener, start_server, stop_server, write_book

TICK = 1_600  # bytes

# A phrase begins every seventh tick, so some player stops just short of one.
headings = "".join(f"{500 + 700 * phrase} Part {phrase}\n" for phrase in range(40))
write_book(40, phrase_size=1_600, headings=headings)
server = start_server()
listeners = [start_listener() for _ in range(7)]
for ticks, listener in enumerate(listeners):
    # A pipe frees its room by the page, which holds two ticks.
    unread = 44 + 2 * ticks * TICK
    while unread:
        unread -= len(listener.stdout.read(unread))

time.sleep(8)
for listener in listeners:
    listener.stdin.write(b"w\n")

time.sleep(1)
for listener in listeners:
    sound = listener.stdout.read(1 << 20).rstrip(b"\0")
    phrase = int.from_bytes(sound[-2:], "little") - 1_000
    said = listener.stderr.readline().decode()
    assert said == f"no page: Part {phrase}\n", (said, phrase)

stop_server(server)
