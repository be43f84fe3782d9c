#!/bin/sh
# Resizes the demo's window on tmux and puts it back at once. The demo has to show a whole frame again.
set -e

if ! command -v tmux > /dev/null; then
  echo "needs tmux" > "$SKIP_FILE"
  exit 0
fi

folder=$(mktemp -d)
own_tmux() { LC_ALL=C.UTF-8 tmux -S "$folder/socket" -u -f /dev/null "$@"; }
trap 'own_tmux kill-server 2> /dev/null || true; rm -r "$folder"' EXIT

# The demo ends after five seconds, and then the capture fails.
wait_for_whole_frame() {
  while own_tmux capture-pane -p > "$folder/capture"; do
    mv "$folder/capture" "$folder/screen"
    if sed -n 1p "$folder/screen" | grep -qx ' Orders' &&
        sed -n 8p "$folder/screen" | grep -qx ' Frame [0-9]* of 100'; then
      return
    fi
    sleep 0.05
  done

  echo "The demo never showed a whole frame $1. It last showed:"
  cat "$folder/screen"
  exit 1
}

stet build demo/main.stet -o "$folder/demo"
own_tmux new -d -x 60 -y 8 "$folder/demo"
wait_for_whole_frame "at first"
own_tmux resize-window -x 30 -y 4 \; resize-window -x 60 -y 8
wait_for_whole_frame "after the resize"
