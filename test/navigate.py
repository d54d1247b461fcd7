#!/usr/bin/env -S python3 -B
# Finds the way about a book with all 99999 pages through the built program, by a line of more than
# 10,000 commands.
from harness import Listener, narrate, start_server, stop_server


def pages(first, last):
    return "".join(f"@{number}\n" for number in range(first, last + 1))


narrate(f"{pages(1, 50_000)}# Cells\n## Walls\n{pages(50_001, 99_999)}### Pores\nThey are small.\n")
server = start_server()

listener = Listener(options=["--page", "99999"])
listener.enter(b"w g212 w g100000 " + b"r" * 10_001 + b" b w")
listener.process.stdin.close()
assert listener.wait_for_exit(50) == 0
assert listener.messages() == [
    "page 99999: Cells, Walls, Pores",
    "page 50000: Cells",
    "no such page",
    "page 50000: Cells, Walls",
]
stop_server(server)
