# Runs the built server and listener, for the scripts that need real disks, pipes and terminals.
import array
import atexit
import os
import socket
import struct
import subprocess
import threading
import time
import wave
import zlib
from subprocess import DEVNULL, PIPE

PROGRAM, PORT = os.environ["PROGRAM"], int(os.environ["PORT"])
ANN, BEN = "token-of-ann-0123456789", "token-of-ben-0123456789"

# These lead to phrases 2, 2, 5, 8, 10, 15, 18, 18, 20 and 25.
TEXTBOOK_HEADINGS = """\
5500 Cells
5500 @11
13000 ## Membranes
21000 @12
25500 ### Pores
38000 ## The nucleus
45200 @14
45300 @15
50500 # Tissues
63000 ### Skin
"""


def start(command, **options):
    process = subprocess.Popen(command, bufsize=0, **options)
    atexit.register(process.kill)
    return process


def wait_until(is_done, seconds=30):
    deadline = time.monotonic() + seconds
    while not is_done():
        assert time.monotonic() < deadline, "it didn't happen in time"
        time.sleep(0.01)


def write_book(phrase_count, phrase_size=16_000, headings=""):
    """Each phrase follows half a second of silence, and its samples are 1,000 plus its number."""
    os.makedirs("books")
    with wave.open("books/cells.wav", "wb") as recording:
        recording.setparams((1, 2, 8_000, 0, "NONE", ""))
        for phrase in range(phrase_count):
            recording.writeframes(bytes(8_000) + struct.pack("<h", 1_000 + phrase) * phrase_size)

    with open("books/cells.headings", "w") as file:
        file.write(headings)


def narrate(script):
    with open("script", "w") as file:
        file.write(script)

    subprocess.check_call([PROGRAM, "narrate", "cells", "--script", "script", "--into", "books"])


def start_server():
    server = start(
        [PROGRAM, "serve", "--listen", f"127.0.0.1:{PORT}", "--books", "books"],
        env=dict(os.environ, STUDENTS=f"ann:{ANN},ben:{BEN}"),
        stdin=DEVNULL,
        stdout=PIPE,
    )
    assert server.stdout.readline().startswith(b"listening")
    return server


def stop_server(server):
    server.terminate()
    assert server.wait(30) == 0


def resumes_at(token):
    """Opens the book at this student's bookmark. The server has a second to answer."""
    request = b"WAP1O" + os.urandom(8) + bytes([len(token)]) + token.encode() + b"\5cellsB"
    with socket.socket(type=socket.SOCK_DGRAM) as line:
        line.settimeout(1)
        line.sendto(request + struct.pack(">I", zlib.crc32(request)), ("127.0.0.1", PORT))
        return struct.unpack_from(">I", line.recv(1_200), 29)[0]


def start_listener(options=("--from-start",), stdin=PIPE, stdout=PIPE, stderr=PIPE):
    return start(
        [PROGRAM, "listen", "cells", "--server", f"127.0.0.1:{PORT}", *options],
        env=dict(os.environ, TOKEN=ANN),
        stdin=stdin,
        stdout=stdout,
        stderr=stderr,
    )


class Listener:
    """Ann's listener, and a player that reads its sound as it comes."""

    def __init__(self, **arguments):
        self.process = start_listener(**arguments)
        self.speech = []  # every sample but the silent ones
        self.phrases = []  # each that has begun, if write_book made the book
        self.sizes = []  # how many samples of each have come
        self.pauses = []  # the silent samples before each
        self.longest_gap = 0  # between two writes, in seconds
        self.player = threading.Thread(target=self.play, daemon=True)
        self.player.start()

    def play(self):
        self.process.stdout.read(44)
        silence, read_at = 1, time.monotonic()
        while sound := self.process.stdout.read(1 << 16):
            self.longest_gap = max(self.longest_gap, time.monotonic() - read_at)
            read_at = time.monotonic()
            for sample in array.array("h", sound):
                if sample and silence:
                    self.pauses.append(silence)
                    self.sizes.append(0)
                    self.phrases.append(sample - 1_000)
                if sample:
                    self.speech.append(sample)
                    self.sizes[-1] += 1
                silence = 0 if sample else silence + 1

    def enter(self, line):
        self.process.stdin.write(line + b"\n")

    def wait_for_phrase(self, phrase):
        wait_until(lambda: self.phrases[-1:] == [phrase])

    def wait_for_exit(self, seconds):
        status = self.process.wait(seconds)
        self.player.join()
        return status

    def messages(self):
        """Returns the lines that it printed, once it has ended."""
        return self.process.stderr.read().decode().splitlines()
