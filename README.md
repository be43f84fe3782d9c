# screendiff
Keeps a full-screen terminal program from flickering on a slow connection. You paint each frame into a grid of styled cells, and the package returns a short run of cursor moves, scrolls and writes that turns the last frame into the new one. It does no input or output itself.

Add it to a Stet project with `stet add PATH/TO/THIS/FOLDER local/screendiff`.

```stet
import local/screendiff { Grid, Screen, Style }
import system { Stdout }

fn main() {
  var screen = Screen.new()
  for count in 8..=10 {
    var frame = Grid.new(80, 24)  // This has to be the terminal's size.
    frame.write(0, 0, "東京 orders:", Style { bold: true, foreground: :indexed(4) })
    frame.write(13, 0, "{count}")
    frame.show_cursor(0, 1)

    // The first update draws everything, and the others send just the number and two moves.
    Stdout.write(screen.update(frame))
  }
}
```

demo/main.stet is a whole program, which asks the terminal for its size and shows a scrolling log. Build it with `stet build demo/main.stet -o tmp/demo`, and run `tmp/demo`.

| Call | What it does |
|-|-|
| `Grid.new(width, height)` | Makes a blank frame with the cursor hidden. Columns and rows count from 0. |
| `grid.write(x, y, text, style)` | Paints text on one row. What's outside the grid is clipped, and a control character, even a tab, is shown as �. |
| `grid.fill(x, y, width, height, style)` | Paints a rectangle with spaces. |
| `grid.show_cursor(x, y)`, `hide_cursor()`, `clear()` | Place the cursor, hide it, or start again. |
| `grid.cells(y)`, `row_text(y)`, `width`, `height()`, `cursor` | Read the frame back. |
| `text_width(text)` | Counts the columns that `write` would take. |
| `screen.update(frame)` | Returns the output to send. Send all of it, in order. |
| `screen.invalidate()` | Makes the next update a full redraw. Call it after a resize, or if anything else wrote to the terminal. |
| `diff(before, after)`, `redraw(frame)` | Do the same without a Screen, if you keep the last frame yourself. |

A `Style` has a `foreground` and a `background`, each `:default`, `:indexed(n)` or `:rgb(r, g, b)`, and can be `bold`, `dim`, `italic`, `underline`, `inverse` and `strikethrough`.

The output is for a terminal that's compatible with xterm and reads UTF-8. If yours erases in the current background color, as most do, pass `Options { erases_in_color: true }` to `Screen.new`, `diff` or `redraw`. Areas that are filled with just a background color then take far fewer bytes.

Terminals disagree on how wide some characters are, so the package guards these:
- every character that Unicode 14.0 didn't have, such as 🩷, and every one that's still unassigned;
- every character whose width has changed since Unicode 14.0, such as ☰;
- U+3248 to U+324F, such as ㉈;
- emoji that are made of several characters, flags, skin tones, syllables with a vowel sign, and soft hyphens.

A guarded character takes some extra bytes, and may look wrong or be missing in its own columns. The other cells and the cursor stay right. A terminal that's older than Unicode 14.0 may still disagree on other characters, and one of those can shift the rest of its row.

An update of a screen that's full of colored text takes under 1 ms at 80 × 24, and 2 to 8 ms at 240 × 70 (test/large.stet).

## What's proved
- An unchanged frame emits nothing.
- An update is never longer than `redraw` of the same frame. It works out both, and returns the redraw if that's shorter.
- A grid never holds half of a wide character. Putting a cell in a row changes no other, except to blank the rest of a wide character that it cuts.
- Each cursor route that's chosen ends at its target, without counting from a column that terminals disagree on. Spelling it in bytes, and knowing where the cursor starts, are only tested.

These cover calls that return. That no call panics is only tested.

## What's tested, or checked at run time
- **That the output turns the old screen into exactly the new one, with no half of a wide character left on it, is tested and not proved.** The tests use a strict emulator, with generated runs of frames, every pair of five-column rows of blank, narrow and wide cells, and every scroll of a nine-row screen. test/tmux.stet replays 500 runs on a real tmux, and compares the text, the styles and the cursor, apart from the guarded characters themselves.
- That a guarded character leaves the other cells and the cursor right is tested. The emulator drops the first three kinds, adds them to the cell before, or gives them one column or two. Every character in Unicode is tested for whether it's guarded.
- That output is short is tested: scrolled regions are found, even beside a sidebar, and a redraw is no longer than writing every cell, unless it has guarded characters. An update isn't always the shortest possible.
- A cell's type can't hold a control character, which is checked as the cell is made. That painted text is never obeyed as a command is tested.
