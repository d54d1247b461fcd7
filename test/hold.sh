#!/bin/bash
# Holds a book through the built program, by a line of more than a million commands, until a real
# pipe's input ends. The student has to hear silence until then, and then the whole book.
set -e
trap 'kill $server $listener 2> /dev/null || true' EXIT

export TOKEN=token-of-ann-0123456789

# Prints a WAV file's samples, apart from the silent ones.
speech() { od -An -v -j44 -td2 -w2 "$1" | grep -v ' 0$' || true; }

listen=(timeout 50 "$PROGRAM" listen cells --server "127.0.0.1:$PORT" --from-start)

printf '# Cells\nThey are small.\n' > script
"$PROGRAM" narrate cells --script script --into books

# The long line overfills the pipe, so the first `h` has been read before the server starts.
mkfifo keys
"${listen[@]}" < keys > held.wav 2> messages &
listener=$!
exec 3> keys
{ echo h; yes hc | head -n 500000 | tr -d '\n'; echo h w; } >&3
STUDENTS="ann:$TOKEN" "$PROGRAM" serve --listen "127.0.0.1:$PORT" --books books < /dev/null 3>&- &
server=$!

"${listen[@]}" < /dev/null > straight.wav
[ -z "$(speech held.wav)" ]
exec 3>&-
wait $listener

[ "$(speech straight.wav | wc -l)" -gt 5000 ]
cmp <(speech straight.wav) <(speech held.wav)
diff messages - <<< "no page: Cells"

kill $server
wait $server
