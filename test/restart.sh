#!/bin/bash
# Plays a made-up book twice through the built program, and kills the server during the second
# time. The student has to hear the same speech.
set -e
trap 'kill $server $listener 2> /dev/null || true' EXIT

export TOKEN=token-of-ann-0123456789

start_server() {
  STUDENTS="ann:$TOKEN" "$PROGRAM" serve --listen "127.0.0.1:$PORT" --books books &
  server=$!
}

start_listener() {
  timeout 50 "$PROGRAM" listen cells --server "127.0.0.1:$PORT" --from-start < /dev/null > "$1" &
  listener=$!
}

# Prints a WAV file's samples, apart from the silent ones.
speech() { od -An -v -j44 -td2 -w2 "$1" | grep -v ' 0$'; }

printf '# Cells\nMost are too small to see, but each one eats and grows. Then it divides in two.\n' > script
"$PROGRAM" narrate cells --script script --into books

start_server
start_listener calm.wav
wait $listener

start_listener interrupted.wav
sleep 0.5
kill -9 $server
wait $server 2> /dev/null || true
sleep 3
start_server
wait $listener

[ "$(speech calm.wav | wc -l)" -gt 30000 ]
cmp <(speech calm.wav) <(speech interrupted.wav)

kill $server
wait $server
