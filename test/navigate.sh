#!/bin/bash
# Finds the way about a book with all 99999 pages through the built program, by a line of more than
# 10,000 commands.
set -e
trap 'kill $server 2> /dev/null || true' EXIT

export TOKEN=token-of-ann-0123456789

{
  seq -f '@%.0f' 1 50000
  printf '# Cells\n## Walls\n'
  seq -f '@%.0f' 50001 99999
  printf '### Pores\nThey are small.\n'
} > script
"$PROGRAM" narrate cells --script script --into books
STUDENTS="ann:$TOKEN" "$PROGRAM" serve --listen "127.0.0.1:$PORT" --books books < /dev/null &
server=$!

line="w g212 w g100000 $(printf 'r%.0s' {1..10001}) b w"
timeout 50 "$PROGRAM" listen cells --server "127.0.0.1:$PORT" --page 99999 \
  <<< "$line" > heard.wav 2> messages

diff messages - << END
page 99999: Cells, Walls, Pores
page 50000: Cells
no such page
page 50000: Cells, Walls
END

kill $server
wait $server
