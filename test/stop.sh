#!/bin/bash
# Stops listeners whose players haven't read for 10 s, which only real pipes can show. Each has to
# end within 5 s, with the status that a shell expects.
set -e
trap 'kill -9 $(jobs -p) 2> /dev/null || true' EXIT

export TOKEN=token-of-ann-0123456789

for _ in {1..20}; do echo 'Each cell eats and grows.'; done > script
"$PROGRAM" narrate cells --script script --into books
STUDENTS="ann:$TOKEN" "$PROGRAM" serve --listen "127.0.0.1:$PORT" --books books < /dev/null &

declare -A listeners players statuses=([INT]=130 [TERM]=143 [HUP]=129 [close]=1)
for way in "${!statuses[@]}"; do
  mkfifo "$way.pipe"
  sleep 50 < "$way.pipe" &
  players[$way]=$!

  # A background job would otherwise ignore SIGINT.
  env --default-signal "$PROGRAM" listen cells --server "127.0.0.1:$PORT" \
    < /dev/null > "$way.pipe" 2> "$way.log" &
  listeners[$way]=$!
done

sleep 10
for way in "${!statuses[@]}"; do
  listener=${listeners[$way]}
  if [ "$way" = close ]; then kill "${players[$way]}"; else kill -s "$way" "$listener"; fi
  timeout 5 tail --pid "$listener" -s 0.1 -f /dev/null

  status=0
  wait "$listener" || status=$?
  echo "$way: status $status"
  [ "$status" = "${statuses[$way]}" ]
done

# Each has left its bookmark, so none gives a warning.
diff <(cat ./*.log) - <<< "error: \"standard output\": it's closed"
