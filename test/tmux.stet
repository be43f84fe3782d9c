// Sends runs of updates to tmux, a real terminal, and compares what it shows with the last frame.

import exec
import io
import random
import screendiff { Cell, Grid, Options, Screen, Style, redraw }
import system { Env, any_path }
import unicode
import ../tests/lines {
  bars_above_text, editor, files, indented, labeled_rows, line, two_charts, typing, wide_row,
  without_every_third,
}
import ../tests/plain_style { style_codes }
import ../tests/random_frames {
  busy_frame, change, random_frame, random_title, rearrange, slight_chars, unsettled_chars,
}
import ../tests/titled_frames { inbox, titled }

const random_count = 500
const moving_count = 200
const width = 40
const height = 12
const gray = Style { background: :indexed(234) }
const joiner = '\u{200d}'
const replay: [u8] = embed "../tests/replay.bash"

// tmux has its own widths for these. The screen is looked at once as the updates left it, and
// again with these covered by #, so that its styles can be compared with the reference's.
fn is_masked(cell: Cell) -> Bool {
  text = cell.text()
  (cell.width == 2 and (text.char_count() > 1 or text == "🏽"))
    or text == "☺\u{fe0e}"
    or may_be_missing(cell)
}

fn may_be_missing(cell: Cell) -> Bool {
  chars = cell.text().char_list()
  (chars.first() is some(first) and slight_chars.contains("{first}"))
    or chars.any(c => unsettled_chars.contains("{c}"))
}

// tmux draws such a cell a character at a time, in the two columns that the grid gives it.
fn is_syllable(cell: Cell) -> Bool {
  first = cell.text().char_list().first() else return false
  cell.width == 2
    and not may_be_missing(cell)
    and unicode.is_letter(first)
    and unicode.script(first) is :devanagari | :bengali | :telugu
}

// tmux gives one of the slight characters a column, so it's exact unless a neighbor may spoil it.
fn is_exact(cells: [Cell], at: Int) -> Bool {
  if not is_masked(cells[at]) { return true }
  near = cells[max(at - 1, 0)..min(at + 2, cells.size)]
  slight_chars.contains(cells[at].text()) and near.count(is_masked) == 1
}

fn move_to(x: Int, y: Int) -> Text { "\u{1b}[{y + 1};{x + 1}H" }

// Shows a frame in the plainest way, with a move and a full style for every cell.
fn reference(frame: Grid) -> Text {
  var out = "\u{1b}[4l\u{1b}(B\u{f}\u{1b}[m\u{1b}[2J"
  for y in 0..frame.height() {
    for x, cell in frame.cells(y) {
      if cell.width == 0 or is_masked(cell) { continue }
      out.add("{move_to(x, y)}\u{1b}[{style_codes(cell.style)}m{cell.text()}")
    }
  }

  out + "\u{1b}[m"
}

// The last frame of a run, the same with its masked cells covered, and the last title in the run.
data Wanted { frame: Grid, masked: Grid, title: Text }

// Returns each case's run of frames.
fn runs_of_frames() -> List<List<Grid>> {
  var runs = List<List<Grid>>()
  for case in 0..random_count + moving_count {
    moves_text = case >= random_count
    var rng = random.new(u64(case))
    var frame = if moves_text {
      busy_frame(edit rng, width, height)
    } else {
      random_frame(edit rng, width, height)
    }

    var frames: List<Grid> = [frame]
    for _ in 0..=case % 10 {
      if moves_text { rearrange(edit rng, edit frame) } else { change(edit rng, edit frame) }
      frames.push(frame)
    }

    has_titles = case % 3 == 0
    runs.push(
      frames.map(each => titled(each, if has_titles { random_title(edit rng) } else { none }))
    )
  }

  for (first, second) in [
    (typing("", false), typing("X", false)),
    (typing("", true), typing("X", true)),
    (labeled_rows(0), labeled_rows(4)),
    (two_charts(0), two_charts(1)),
    (wide_row(""), wide_row("a")),
    (indented(0), indented(50)),
    (editor(0, 100), editor(0, 101)),
    (files(List.filled_by(46, i => i)), files(without_every_third(46))),
    (bars_above_text(10, 0, gray), bars_above_text(8, 1, gray)),
    (inbox(3, none), inbox(3, "Mail (3)")),
    (inbox(3, "Mail (3)"), inbox(4, "Mail (4)")),
    (Grid.new(4, 1), titled(Grid.new(4, 1), "東京; caf\u{e9}.txt 👍🏽")),
    (inbox(3, ""), inbox(3, "a\u{7}b\u{1b}[2J\u{18}c\u{1a}d\u{9c}e\r\n\u{7f}")),
  ] {
    // The four get each kind of driver and of erasing.
    runs.grow_by(4, [first, second])
    runs.grow_by(4, [second, first])
  }

  for word in ["123456नमस्ते", "1234567नहीं", "12345678క్షే", "1234567कि☺\u{fe0e}"] {
    for y in 0..2 {
      var frame = Grid.new(10, 2)
      frame.write(0, y, word)
      frame.write(0, 1 - y, "top")
      frame.show_cursor(1, 0)
      runs.push([frame])
    }
  }

  runs
}

// The terminal is sent the unfinished bytes, and then a new screen's updates in the same write.
data Run { unfinished: List<u8> = [], frames: List<Grid> }

fn mail() -> Grid {
  var frame = Grid.new(20, 3)
  frame.write(0, 0, "漢字 é")
  frame.write(0, 1, "👨\u{200d}👩\u{200d}👧")
  titled(frame, "Mail 東")
}

// Returns updates that have styles, a scroll, a slide, a title, and guarded characters at the edge.
fn varied_updates() -> Text {
  var screen = Screen.new(), updates = ""
  for step in 0..2 {
    var frame = Grid.new(20, 3)
    frame.write(0, 0, line(37 * step, 0, 14), Style { foreground: :rgb(1, 2, 3) })
    frame.write(0, 1, line(37, step, 18), Style { foreground: :rgb(1, 2, 3) })
    frame.write(15, 2, ["ते❤\u{fe0f}\u{200d}🔥㉈", "e\u{301}漢👨\u{200d}🩷"][step])
    frame.show_cursor(step, 2)
    updates.add(screen.update(titled(frame, "{step} 東")))
  }

  updates
}

// The output is cut at each of its bytes, and so is each kind of string from another program.
fn runs_after_lost_output() -> List<Run> {
  first = redraw(mail())
  var unfinished = List<List<u8>>()
  for output in [first, varied_updates()] {
    for cut in 0..output.size { unfinished.push(output.bytes[..cut]) }
  }

  for opener in ["Pq#0", "P1;2$q", "]2;", "X", "^", "_", "k"] {
    string = "\u{1b}{opener}é\u{1b}"
    for cut in 2..=string.size {
      unfinished.push(concat([first, "\u{1b}[Hold", string.bytes[..cut]]))
    }
  }

  var next = mail()
  next.write(5, 0, "本")
  unfinished.map(bytes => Run { unfinished: bytes, frames: [mail(), next] })
}

// Saves a case's files, and adds the characters that it sends to the set.
fn save_case(folder: Path, case: Int, run: Run, edit characters: Set<Char>) -> Wanted {
  frames = run.frames
  var screen = Screen.new(Options { erases_in_color: case % 4 < 2 }), updates = ""
  for frame in frames { updates.add(screen.update(frame)) }
  frame = frames[frames.size - 1]
  characters.extend(updates.char_list())

  // tmux leaves the spaces at the end of a row out of a capture, so a border shows their styles.
  var masked = copy frame, mask = "", border = ""
  for y in 0..frame.height() {
    border.add("{move_to(frame.width - 2, y)}||")
    for x, cell in frame.cells(y) {
      if is_masked(cell) {
        cover = "#".repeat(cell.width)
        masked.write(x, y, cover)
        mask.add("{move_to(x, y)}{cover}")
      }
    }
  }

  io.save("{folder}/{case}.size", "{frame.width} {frame.height()}\n", durable: false)
  io.save("{folder}/{case}.updates", concat([run.unfinished, updates]), durable: false)
  io.save("{folder}/{case}.mask", mask, durable: false)
  io.save("{folder}/{case}.border", border, durable: false)
  io.save("{folder}/{case}.reference", reference(frame), durable: false)
  title = frames.filter_map(each => each.title).last() else "left by the shell"
  Wanted { frame, masked, title }
}

fn read_widths(folder: Path) -> Map<Char, Int> {
  Map.of(io.read_text("{folder}/widths").lines(), line => {
    (character, columns) = line.cut_last(' ')
    (character.char_list()[0], (columns else "").to_int() else panic("a width is a number"))
  })
}

// Lays a captured row out by tmux's widths, as tmux does when it redraws its window. Returns the
// text that starts in each column.
fn columns_of(line: Str, size: Int, widths: Map<Char, Int>) -> List<Text> {
  var columns = List<Text>(), start = 0, is_joining = false
  for c in line.chars {
    taken = if is_joining or c == joiner { 0 } else { widths[c] }
    if taken > 0 { start = columns.size }
    columns.grow_by(taken, "")
    columns[start].push_char(c)
    is_joining = c == joiner
  }

  columns.grow_to(size, " ")
  columns
}

// A masked cell's columns may hold any of its own characters, but nothing of what it replaced.
fn is_row_right(columns: [Text], row: [Cell]) -> Bool {
  if columns.size != row.size { return false }
  cells = row.filter(cell => cell.width > 0)
  var x = 0
  for at, cell in cells {
    shown = columns[x..x + cell.width]
    x += cell.width
    if is_syllable(cell) {
      if shown.join("") != cell.text() { return false }
      continue
    }

    if is_exact(cells, at) {
      if shown[0] != cell.text() or shown.join("") != cell.text() { return false }
      continue
    }

    // NOTES.md lets a masked neighbor spill into such a cell, or out of the last column.
    first = if may_be_missing(cell) { max(at - 1, 0) } else { at }
    end = if may_be_missing(cell) or (x == row.size - 1 and not may_be_missing(row[x])) {
      min(at + 2, cells.size)
    } else {
      at + 1
    }

    // An emoji that juts halfway into such a cell gets the marks of another one after that.
    juts = not may_be_missing(cell) and x < row.size and columns[x] == "" and may_be_missing(row[x])
    owners = cells[first..if juts { min(at + 3, cells.size) } else { end }]
    allowed = " \u{200c}" + owners.filter(is_masked).map(owner => owner.text()).join("")
    if shown.join("").char_list().any(c => not allowed.contains("{c}")) { return false }
  }

  true
}

fn is_shown_uncovered(folder: Path, case: Int, frame: Grid, widths: Map<Char, Int>) -> Bool {
  capture = io.read_text("{folder}/{case}.uncovered")
  lines = capture.lines()
  for y in 0..frame.height() {
    if not is_row_right(columns_of(lines[y], frame.width, widths), frame.cells(y)) {
      Console.print(
        "Case {case}: tmux has row {y} as\n{lines[y]}\nin place of\n{frame.row_text(y)}"
      )
      return false
    }
  }

  true
}

fn is_shown(folder: Path, case: Int, frame: Grid, title: Str) -> Bool {
  cursor = if frame.cursor is some(at) { "{at.x} {at.y}\n" } else { "hidden\n" }
  text = List.filled_by(frame.height(), y => "{frame.row_text(y).trim_end()}\n").join("")
  styled = io.read_text("{folder}/{case}.wanted")
  for (kind, wanted) in [
    ("cursor", cursor),
    ("text", text),
    ("styled", styled),
    ("title", "{title}\n"),
  ] {
    shown = io.read_text("{folder}/{case}.{kind}")
    if shown != wanted {
      Console.print("Case {case}: tmux has the {kind}\n{shown}in place of\n{wanted}")
      return false
    }
  }

  true
}

fn main() -> u8 {
  if exec.run(exec.any_shell("sh", "command -v tmux && command -v bash")).code() != 0 {
    io.save(any_path(Env.get("SKIP_FILE") else panic("SKIP_FILE is set")), "needs tmux and bash")
    return 0
  }

  io.with_temp_folder(folder => {
    var cases = List<Wanted>(), characters = Set<Char>()
    for case, run in runs_of_frames().map(frames => Run { frames }) + runs_after_lost_output() {
      cases.push(save_case(folder, case, run, edit characters))
    }

    measured = characters.filter(c => c >= ' ' and c != joiner).map(c => "{c}\n")
    io.save("{folder}/characters", measured.join(""), durable: false)
    io.save("{folder}/replay.bash", replay, durable: false)

    start = exec.Start { folder, settings: [exec.EnvVar { name: "LC_ALL", value: "C.UTF-8" }] }
    _ = exec.output(
      "tmux -S ./socket -u -f /dev/null new -d -x {width} -y {height} bash replay.bash",
      start,
    )
    _ = exec.output("tmux -S ./socket wait-for replayed", start, timeout: 4m)
    _ = exec.output("tmux -S ./socket kill-server", start)

    var failures = 0
    widths = read_widths(folder)
    for case, Wanted { frame, masked, title } in cases {
      if not is_shown_uncovered(folder, case, frame, widths)
          or not is_shown(folder, case, masked, title) {
        failures += 1
      }
    }

    Console.print("{failures} of {cases.size} cases failed")
    u8(failures > 0)
  })
}
