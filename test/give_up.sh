#!/bin/sh
# A built caller is killed while it waits for its peer, with a lot sent. The system holds its close
# back behind whatever the relay hasn't read, which doesn't happen in a scene.
set -e

mkfifo ready
TOKENS=ann:ann-0123456789abcdef,bob:bob-0123456789abcdef \
  "$PROGRAM" --listen "127.0.0.1:$PORT" --pace 5ms --pace 20ms --interval 200ms \
  --budget 8 --refill 1h > ready &
relay=$!
trap 'kill $relay' EXIT
read -r _ < ready

bits=0
for lines in 3000 10000; do
  seq -f '%099g' $lines > lines
  TOKEN=ann-0123456789abcdef "$BIN/call" --relay "127.0.0.1:$PORT" bob < lines &
  ann=$!
  sleep 1
  kill -9 $ann
  sleep 2

  echo new |
    TOKEN=ann-0123456789abcdef "$BIN/call" --relay "127.0.0.1:$PORT" bob > ann.out 2> ann.report &
  ann=$!
  sleep 0.2
  echo secret | TOKEN=bob-0123456789abcdef "$BIN/call" --relay "127.0.0.1:$PORT" ann > bob.out
  wait $ann

  bits=$((bits + 1))
  test "$(cat bob.out)" = new
  test "$(cat ann.out)" = secret
  grep -q '"ending":"finished","duration_ms":200,' ann.report
  grep -q "\"pair_revealed_bits\":$bits," ann.report
done
