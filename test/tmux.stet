// Sends runs of updates to tmux, a real terminal, and compares what it shows with the last frame.

import exec
import io
import random
import screendiff { Cell, Grid, Options, Screen }
import system { Env, any_path }
import ../tests/plain_style { style_codes }
import ../tests/random_frames { change, random_frame, unsettled_chars }

const case_count = 500
const width = 40
const height = 12
const replay: [u8] = embed "../tests/replay.bash"

// tmux has its own widths for these, so they're covered with # before the comparison.
fn is_masked(cell: Cell) -> Bool {
  text = cell.text()
  (cell.width == 2 and (text.char_count() > 1 or text == "🏽"))
    or text.char_list().any(c => unsettled_chars.contains("{c}"))
}

fn move_to(x: Int, y: Int) -> Text { "\u{1b}[{y + 1};{x + 1}H" }

// Shows a frame in the plainest way, with a move and a full style for every cell.
fn reference(frame: Grid) -> Text {
  var out = "\u{1b}[m\u{1b}[2J"
  for y in 0..height {
    for x, cell in frame.cells(y) {
      if cell.width == 0 or is_masked(cell) { continue }
      out.add("{move_to(x, y)}\u{1b}[{style_codes(cell.style)}m{cell.text()}")
    }
  }

  out + "\u{1b}[m"
}

// Saves a case's files, and returns the frame that tmux should show once it's masked.
fn save_case(folder: Path, case: Int) -> Grid {
  var rng = random.new(u64(case)), screen = Screen.new(Options { erases_in_color: case % 4 < 2 })
  var frame = random_frame(edit rng, width, height)
  var updates = screen.update(frame)
  for _ in 0..=case % 10 {
    change(edit rng, edit frame)
    updates.add(screen.update(frame))
  }

  // tmux leaves the spaces at the end of a row out of a capture, so a border shows their styles.
  var masked = copy frame, mask = "", border = ""
  for y in 0..height {
    border.add("{move_to(width - 2, y)}||")
    for x, cell in frame.cells(y) {
      if is_masked(cell) {
        cover = "#".repeat(cell.width)
        masked.write(x, y, cover)
        mask.add("{move_to(x, y)}{cover}")
      }
    }
  }

  io.save("{folder}/{case}.updates", updates, durable: false)
  io.save("{folder}/{case}.mask", mask, durable: false)
  io.save("{folder}/{case}.border", border, durable: false)
  io.save("{folder}/{case}.reference", reference(frame), durable: false)
  masked
}

fn is_shown(folder: Path, case: Int, frame: Grid) -> Bool {
  cursor = if frame.cursor is some(at) { "{at.x} {at.y}\n" } else { "hidden\n" }
  text = List.filled_by(height, y => "{frame.row_text(y).trim_end()}\n").join("")
  styled = io.read_text("{folder}/{case}.wanted")
  for (kind, wanted) in [("cursor", cursor), ("text", text), ("styled", styled)] {
    shown = io.read_text("{folder}/{case}.{kind}")
    if shown != wanted {
      Console.print("Case {case}: tmux has the {kind}\n{shown}in place of\n{wanted}")
      return false
    }
  }

  true
}

fn main() -> u8 {
  if exec.run(exec.any_shell("sh", "command -v tmux && command -v bash")).code() != 0 {
    io.save(any_path(Env.get("SKIP_FILE") else panic("SKIP_FILE is set")), "needs tmux and bash")
    return 0
  }

  io.with_temp_folder(folder => {
    var frames = List<Grid>()
    for case in 0..case_count { frames.push(save_case(folder, case)) }
    io.save("{folder}/replay.bash", replay, durable: false)

    start = exec.Start { folder, settings: [exec.EnvVar { name: "LC_ALL", value: "C.UTF-8" }] }
    _ = exec.output(
      "tmux -S ./socket -u -f /dev/null new -d -x {width} -y {height} bash replay.bash",
      start,
    )
    _ = exec.output("tmux -S ./socket wait-for replayed", start, timeout: 4m)
    _ = exec.output("tmux -S ./socket kill-server", start)

    var failures = 0
    for case, frame in frames {
      if not is_shown(folder, case, frame) { failures += 1 }
    }

    Console.print("{failures} of {case_count} cases failed")
    u8(failures > 0)
  })
}
