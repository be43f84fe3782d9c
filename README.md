# screendiff
This package keeps a full-screen terminal program from flickering on a slow connection. You paint each frame into a grid of styled cells, and it returns a short run of escape sequences that turns the last frame into the new one. You never say what moved, since it finds the rows that scrolled and the text that slid sideways. It does no input or output itself.

## Getting started
Make a program with `stet new . tool empty` in an empty folder, and add the package with `stet add PATH/TO/THIS/FOLDER local/screendiff`. Put this in src/main.stet, and run `stet run`.

```stet
import local/screendiff { Grid, Screen, Style }
import system { Stdout }

fn main() {
  var screen = Screen.new()
  for count in 8..=10 {
    var frame = Grid.new(80, 24)  // This has to be the terminal's size.
    frame.write(0, 0, "東京 orders:", Style { bold: true, foreground: :indexed(4) })
    frame.write(13, 0, "{count}")
    frame.show_cursor(0, 1)

    // The first update draws everything, and the others send just the number and two moves.
    Stdout.write(screen.update(frame))
  }
}
```

It clears the screen and leaves "東京 orders: 10" on the first row. Every program has to do three things:
- Make each grid exactly as large as the terminal.
- Send all of each update, in order.
- Call `screen.invalidate()` if some output was lost, if anything else wrote to the terminal, and after any resize, even one that ends at the old size.

demo/main.stet is a whole program, which asks the terminal for its size, shows a scrolling log and redraws after each resize. Build it in this folder with `stet build demo/main.stet -o tmp/demo`, and run `tmp/demo`.

## The calls
| Call | What it does |
|-|-|
| `Grid.new(width, height)` | Makes a blank frame with the cursor hidden and no title. Columns and rows count from 0. |
| `grid.write(x, y, text, style)` | Paints text on one row. What's outside the grid is clipped, and a control character, even a tab, is shown as �. |
| `grid.fill(x, y, width, height, style)` | Paints a rectangle with spaces. |
| `grid.show_cursor(x, y)`, `hide_cursor()`, `clear()` | Place the cursor, hide it, or make the grid as it was when new. |
| `grid.set_title(text)`, `remove_title()` | Give the frame a window title, or take it away. |
| `grid.cells(y)`, `row_text(y)`, `width`, `height()`, `cursor`, `title` | Read the frame back. |
| `text_width(text)` | Counts the columns that `write` would take. |
| `screen.update(frame)` | Returns the output to send. |
| `screen.invalidate()` | Makes the next update a full redraw. |
| `diff(before, after)`, `redraw(frame)` | Do the same without a Screen, if you keep the last frame yourself. |

A `Style` has a `foreground` and a `background`, each `:default`, `:indexed(n)` or `:rgb(r, g, b)`, and can be `bold`, `dim`, `italic`, `underline`, `inverse` and `strikethrough`.

`Screen.new`, `diff` and `redraw` also take `Options`. Both are off unless you turn them on.
- Pass `Options { erases_in_color: true }` if your terminal erases in the current background color, as most do. Areas that are filled with just a background color then take far fewer bytes.
- Pass `Options { has_left_right_margins: true }` if it has left and right margins, as xterm does. A *pane*, which is a rectangle that moved up or down, is then scrolled by itself. Read [Panes](#panes) before you turn this on.

## What you can rely on
Terminals disagree on how wide a few characters are, such as joined emoji. The package calls those *guarded*. One may look wrong in its own columns, but the rest of the screen stays right. [Guarded characters](#guarded-characters) lists them.

### What's proved
These are proved of a model of a terminal, for any frame that has cells:
- **The output turns the old screen into exactly the new one,** whatever was moved, and with either option on or off. Every character is whole and in its style, and the cursor is as the frame asks. The style is left plain, no margin is left set, and nothing wraps or moves off the screen. This leaves out the guarded characters' own columns.
- `redraw` does that whatever the terminal was showing, even if it was left partway through a character, a sequence or a string, with a joiner waiting, in insert mode or in another character set. With `has_left_right_margins`, those margins may have been left on too.
- Without `has_left_right_margins`, no command about those margins is sent.
- If the frame has a title, the terminal ends with that title. If it has none, the terminal's is left as it was.
- A syllable that starts with a letter keeps each of its marks, at the right edge too, and gets none from a guarded character in the last column.
- A vowel sign in a cell of its own is shown once, in its own column or on the cell to its left, and is gone once it's replaced. This leaves out a sign in the first or last column, an unsettled one, and one that a terminal has added to a guarded cell.

These are proved of the package itself:
- **An unchanged frame emits nothing.**
- **An update is never longer than `redraw` of the same frame,** or than the package's own update that only scrolls whole rows. It works those out too, and returns the shortest.
- `screen.update` returns `diff` of the last frame and this one, or `redraw` at first and after `invalidate`.
- A grid never holds half of a wide character. `fill` changes just its rectangle, and blanks the rest of a wide character that it cuts. `write` changes no other row.
- A title never holds a control character, and a text that has none is kept exactly.
- `diff`, `redraw` and `screen.update` always return, and never panic unless memory runs out. With the same exception, there's no panic in making, filling or clearing a grid, placing its cursor, setting or removing its title, or reading a row that it has. `write` can only panic in the check of each cell that's described below.

The model refuses what real terminals are known to differ on, such as erasing half of a wide character. It lets a guarded character spoil as many columns as its parts could take, and the cell on its left if it may get none, and the other cells are proved right in spite of that.

### What's only tested
- **Real terminals behave like the model.** The proofs take it that they cut the bytes into the same commands and characters, that CAN and then ESC \ end whatever they were partway through, and that U+200C uses up a waiting joiner. About 1,200 runs of frames are replayed on tmux, some of them after output that was cut at each of its bytes. Generated runs are also shown on a strict emulator, which shares no code with the model. Left and right margins follow xterm's documentation, and have been run on that emulator and once on Vim's terminal, but not on xterm.
- **Painted text is never obeyed as a command.** Each cell is checked as it's made, for taking one column or two and holding no control character, and a failure would panic. That none fails is tested, as are how `write` and `text_width` cut text into cells, where `write` puts them, and that `text_width` doesn't panic.
- **The moves worth making are found.** An update for a band of rows, a filtered list, a run of cells or a pane beside changing bars is tested to be within 16 bytes and an eighth of making that move by hand. So are at least 98 in 100 random panes of all kinds. A redraw is tested to be no longer than writing every cell, unless it has guarded characters.
- **The right characters are guarded.** The proofs take from the package how wide each character is, which ones are guarded and which cells are syllables. Every character in Unicode is tested for whether it's guarded and whether it may be left out. Every letter and sign of the scripts that have vowel signs is tested in a syllable at the right edge.
- **A guarded character's own columns show nothing of earlier text,** and one that may be missing is still sent. The emulator draws such characters at every width for this. The ways round two faults of tmux are tested too: a joiner that a cell would leave waiting, and a wide character that's cut in column 0.
- **A title is sent just once,** only when it's new or in a redraw, and adds nothing but its own sequence. Removing one sends nothing. Every character in Unicode is tested for whether a title keeps it.
- **The demo shows a whole frame after any resize,** on a simulated machine and on tmux.

## Titles
Call `frame.set_title("Mail (3)")` on each frame to name the terminal's window or tab. The title is sent when it differs from the last frame's, and in every redraw. An empty title is sent like any other. **The terminal keeps the last title after your program ends,** so give your last frame the one that you want left there.

A title goes out as you gave it, however long it is, except that each control character, even a tab or a newline, becomes � as it's set. So a file's name or a message's subject can't send commands to the terminal. Marks that change the direction of text are kept, and can disguise a name in a tab that honors them.

A terminal may be set to ignore titles, or refuse some and keep its old one. tmux 3.3a does that if the new one has a character that it doesn't know, such as 🩷 or U+2028, or is over about a megabyte.

## Panes
With `has_left_right_margins`, scrolling one of two panes by a line at 160 × 48 takes about 130 bytes and not thousands.

To ask whether a terminal has those margins, put it in raw mode and send `ESC [ ? 6 9 $ p` and then `ESC [ c`. Every terminal answers the second, with a sequence that ends in `c`, so read up to that. It has them if `ESC [ ? 6 9 ; 1 $ y` or `ESC [ ? 6 9 ; 2 $ y` came first. With another number, or no such answer, leave the option off. tmux 3.3a gives none, whatever terminal it runs in.

If you turn the option on and the terminal has no such margins, it scrolls the full width of a pane's rows. What's beside the pane then moves too, and stays wrong until it's written again or you call `invalidate`. The terminal may also take the margins for a request to save the cursor's position.

## Limits
### Terminals
The output is for a terminal that's compatible with xterm and reads UTF-8. Vim's built-in terminal isn't supported: it draws joiners, so there an emoji such as 👨‍👩‍👧 can spoil other cells or scroll the screen. One that's older than Unicode 14.0 may disagree on the width of a character that isn't guarded, which can shift the rest of its row.

A redraw resets the terminal's style, scrolling margins, automatic wrapping, insert mode and character set, but no other mode, such as reverse video for the whole screen. It only resets left and right margins with `has_left_right_margins`.

All of a letter's accents are sent, and a terminal may drop those that it has no room for. tmux 3.3a keeps 21 bytes of a cell, which is an "e" with ten.

### Guarded characters
These are guarded:
- *unsettled* characters, which are those that Unicode 14.0 didn't have, such as 🩷, those that are still unassigned, those whose width has changed since, such as ☰, and U+3248 to U+324F, such as ㉈;
- emoji that are made of several characters, flags and skin tones;
- vowel signs, and syllables that have one;
- soft hyphens, the signs that go before a number in Arabic and its neighbors, such as ۝, and any cell that has a format character other than the non-joiner.

Each takes some extra bytes, and may look wrong or be missing in its own columns, or spoil a guarded character beside it. NOTES.md says just when.

A syllable such as स्ते is only sure to be spelled right on a terminal that gives it the same columns as the grid does, and only if none of its characters is unsettled. The package trusts that a letter or sign of the Indic scripts which takes one column alone never takes two in a syllable.

### Moves that are missed
- Text that moves both vertically and sideways in one frame may be written again.
- A run needs at least three cells to be found, or up to six on a screen that's over 512 columns wide. The runs of one row move by at most four different distances.
- At most 32 panes scroll in a frame.
- A row isn't moved sideways if it has a guarded character in or right of what would move. In a pane, one scrolls with the rest, unless it's at a side.
- On a screen of over 256 rows, a row that's repeated very often is only matched with copies near where it's likely to have come from.

Moves are chosen by estimates, so an update isn't always the shortest possible. **The worst miss that was measured is 19,356 bytes where 9,645 would do,** for a filtered list of 1,000 rows. A repeating pattern matches in many places, and one of diagonal stripes took 2,058 bytes where 330 would do. In random cases, runs and panes were at worst about 550 bytes too long. Panes miss mostly where two of different heights touch and move alike, or where one is nearly blank.

### Time
An update of a screen of text at 240 × 70 stays under 16 ms, with either option on or off. On the machine that was last measured, one that's full of colored text takes 2 to 5 ms, or under 1 ms at 80 × 24. With left and right margins, and dozens of parts that each move in their own way, it took up to 11 ms.

A repeating pattern, or a few kinds of cell in random order, may take longer. **The worst time that was measured at 240 × 70 is 25 ms,** for diagonal stripes with left and right margins on. A slower machine took 31 ms for a pattern of rings.

If many rows are alike, the search for a scroll or a pane can take time that grows with the square of the height. That only shows at thousands of rows, and the longest that was found took 8 seconds at 65,535.

## Finding your way in the code
screendiff.stet has the public calls and their claims. Read src/update.stet next, since it has the steps of an update. These modules are in src/:

| Job | Modules |
|-|-|
| Hold a frame | grid, row, cell, style, title |
| Plan which whole rows to scroll | scrolling, which says how its searches fit together |
| Plan which cells to slide, and which panes to scroll | sliding, panes |
| Estimate what a plan would cost | costs, goal, styling |
| Make the moves, and paint what's still wrong | moving, shown, repainting |
| Turn that into escape sequences | painter and its parts, motion, output |
| Model a terminal for the proofs | terminal, style_codes, showing |

A plan only has to fit the screen, so a bad one can make an update longer but never wrong.

A module's own tests are beside it. Those of whole features are in tests/, with the emulator, and test/ has the scripts that use tmux or measure time. `stet prove` checks the claims, and `stet test --scripts` runs all of the tests.
