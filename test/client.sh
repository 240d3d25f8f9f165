# What the scripts share. They source this, and the test runner sets PROGRAM and PORT.
# A player is a variable that holds their connection's file descriptor.
set -e

server="/dev/tcp/127.0.0.1/$PORT"
patience=10  # in seconds, for each line that a player waits for

# Starts the server with these options, and waits until it listens.
start_server() {
  "$PROGRAM" --listen "127.0.0.1:$PORT" "$@" &
  pid=$!
  trap 'kill -KILL "$pid" 2> /dev/null || true' EXIT
  for _ in $(seq 100); do
    (exec 3<> "$server") 2> /dev/null && break
    sleep 0.1
  done
}

# Fails unless the server stops cleanly.
stop_server() {
  kill "$pid"
  wait "$pid"
}

# Opens a connection, and keeps it in the variable that $1 names.
connect() {
  local opened
  exec {opened}<> "$server"
  printf -v "$1" %s "$opened"
}

# Sends the other arguments on player $1's connection, each as a line.
say() { printf '%s\r\n' "${@:2}" >&"$1"; }

# Reads player $1's connection up to a line that begins with $2.
hear() {
  while read -r -t "$patience" line <&"$1"; do
    if [[ $line == "$2"* ]]; then return; fi
  done
  echo "never heard: $2"
  exit 1
}

# Connects and joins under each of these names. Those are the players who all_ready speaks for.
gather() {
  gathered=("$@")
  for name in "$@"; do
    connect "$name"
    say "${!name}" "join $name"
    hear "${!name}" "Welcome, $name."
  done
}

all_ready() { for name in "${gathered[@]}"; do say "${!name}" ready; done; }
