#!/usr/bin/env -S python3 -B
# Has each of the built server's syncs take a while and then fail, which a scene's disk can't do.
# The arguments are the phrases in the book, the seconds for each sync and for the whole fault, and
# "fails" or "succeeds". slow/slow_disk.sh runs it at full size.
import os
import shutil
import sys
import time

from harness import (
    ANN, BEN, Listener, resumes_at, start, start_server, stop_server, wait_until, write_book,
)

*sizes, ending = sys.argv[1:] or [10, 3, 12, "fails"]
phrase_count, sync_seconds, fault_seconds = map(int, sizes)


def skip(reason):
    with open(os.environ["SKIP_FILE"], "w") as file:
        file.write(reason)
    sys.exit()


def is_traced(process):
    with open(f"/proc/{process.pid}/status") as status:
        return "TracerPid:\t0\n" not in status.read()


if not shutil.which("strace"):
    skip("strace isn't installed")

write_book(phrase_count)
server = start_server()
listener = Listener()
listener.wait_for_phrase(3)

fault = f"delay_enter={sync_seconds * 1_000_000}" + (":error=EIO" if ending == "fails" else "")
syncs = "fsync,fdatasync"
disk = start(f"strace -qf -o log -p {server.pid} -e {syncs} -e inject={syncs}:{fault}".split())
wait_until(lambda: is_traced(server) or disk.poll() is not None)
if disk.poll() is not None:
    skip("strace can't attach to the server")

recovery = time.monotonic() + fault_seconds
while time.monotonic() < recovery:
    begun = listener.phrases[-1]
    time.sleep(1)
    assert resumes_at(BEN) == 0 and resumes_at(ANN) >= begun

disk.terminate()
disk.wait()
assert listener.wait_for_exit(3 * phrase_count) == 0 and listener.messages() == []
assert listener.phrases == list(range(phrase_count)) and set(listener.sizes) == {16_000}
assert set(listener.pauses[1:]) == {4_000}

stop_server(server)
server = start_server()
assert resumes_at(ANN) == phrase_count - 1
stop_server(server)
