# Runs inside tmux for test/tmux.stet. It shows each case's files, and saves what tmux makes of them.
set -e

# The server ends with this script, so the script stays until the wait has been answered.
trap 'tmux wait-for -S replayed; sleep 5' EXIT

# The reply to a request for the cursor's position shows that tmux has read all that came before.
# A string that's still open is ended first, or it would swallow the request.
show() {
  cat "$1"
  printf '\030\033\\\033[6n'
  IFS= read -r -t 60 -d R reply
}

# Finds the columns that tmux gives each character, from how far it moves the cursor.
stty raw -echo
while IFS= read -r -u 3 character; do
  show <(printf '\033[Ha%s' "$character")
  echo "$character $(( ${reply#*;} - 2 ))" >> widths
done 3< characters

for updates in *.updates; do
  case=${updates%.updates}

  read -r columns rows < "$case.size"
  if [[ "$columns $rows" != "$size" ]]; then tmux resize-window -x "$columns" -y "$rows"; fi
  size="$columns $rows"

  # Half of the cases have a driver that adds a carriage return to each line feed.
  if (( case % 2 )); then stty raw -echo opost onlcr; else stty raw -echo; fi

  # Each case starts in insert mode, and shifted out, with both character sets drawing lines.
  printf '\033]2;left by the shell\007'
  printf '\033[4h\033(0\033)0\016'
  show "$case.updates"
  tmux display-message -p '#{?cursor_flag,#{cursor_x} #{cursor_y},hidden}' > "$case.cursor"
  tmux display-message -p '#{pane_title}' > "$case.title"
  tmux capture-pane -p > "$case.uncovered"
  show "$case.mask"
  tmux capture-pane -p > "$case.text"
  show "$case.border"
  tmux capture-pane -p -e > "$case.styled"

  show "$case.reference"
  show "$case.mask"
  show "$case.border"
  tmux capture-pane -p -e > "$case.wanted"
done
