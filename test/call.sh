#!/bin/sh
# Two built callers talk through the built relay, as in README.md.
set -e

mkfifo ready
TOKENS=ann:ann-0123456789abcdef,bob:bob-0123456789abcdef \
  "$PROGRAM" --listen "127.0.0.1:$PORT" --pace 20ms --interval 500ms > ready &
relay=$!
trap 'kill $relay' EXIT
read -r _ < ready

echo 'meet at noon' |
  TOKEN=ann-0123456789abcdef "$BIN/call" --relay "127.0.0.1:$PORT" bob > ann.out 2> ann.report &
ann=$!
echo 'agreed' |
  TOKEN=bob-0123456789abcdef "$BIN/call" --relay "127.0.0.1:$PORT" ann > bob.out 2> bob.report
wait $ann

test "$(cat bob.out)" = 'meet at noon'
test "$(cat ann.out)" = 'agreed'
grep -q '"ending":"finished"' ann.report
