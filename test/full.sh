#!/usr/bin/env bash
# Fills a server that has few file descriptors. PROGRAM has its path, and PORT has a free port.
set -eu
fail() { echo "$1" >&2; exit 1; }

exec {output}< <(ulimit -n 128; exec timeout 60 "$PROGRAM" --listen "127.0.0.1:$PORT" --speed 0)
server=$!
trap 'kill $server; wait $server' EXIT
read -r -t 30 _ <&"$output"

ask() {
  echo "$2" >&"$1"
  read -r -t 30 reply <&"$1"
}

exec {first}<>"/dev/tcp/127.0.0.1/$PORT"
ask "$first" "OPEN dirty"
for _ in {1..128}; do
  exec {client}<>"/dev/tcp/127.0.0.1/$PORT"
  ask "$client" "CLOSE clean"
  [[ $reply == OK ]] || break
done

[[ $reply == "ERR server_full" ]] || fail "the last client got $reply"
ask "$first" "OPEN clean"
[[ $reply == "ERR other_door_open" ]] || fail "the first client got $reply"
