# screendiff
Keeps a full-screen terminal program from flickering on a slow connection. You paint each frame into a grid of styled cells, and the package returns a short run of cursor moves, scrolls, sideways moves and writes that turns the last frame into the new one. It does no input or output itself.

Add it to a Stet project with `stet add PATH/TO/THIS/FOLDER local/screendiff`.

```stet
import local/screendiff { Grid, Screen, Style }
import system { Stdout }

fn main() {
  var screen = Screen.new()
  for count in 8..=10 {
    var frame = Grid.new(80, 24)  // This has to be the terminal's size.
    frame.write(0, 0, "東京 orders:", Style { bold: true, foreground: :indexed(4) })
    frame.write(13, 0, "{count}")
    frame.show_cursor(0, 1)

    // The first update draws everything, and the others send just the number and two moves.
    Stdout.write(screen.update(frame))
  }
}
```

demo/main.stet is a whole program, which asks the terminal for its size, shows a scrolling log and redraws after each resize. Build it with `stet build demo/main.stet -o tmp/demo`, and run `tmp/demo`.

| Call | What it does |
|-|-|
| `Grid.new(width, height)` | Makes a blank frame with the cursor hidden and no title. Columns and rows count from 0. |
| `grid.write(x, y, text, style)` | Paints text on one row. What's outside the grid is clipped, and a control character, even a tab, is shown as �. |
| `grid.fill(x, y, width, height, style)` | Paints a rectangle with spaces. |
| `grid.show_cursor(x, y)`, `hide_cursor()`, `clear()` | Place the cursor, hide it, or start again. |
| `grid.set_title(text)`, `remove_title()` | Give the frame a window title, or take it away, as `clear` does too. |
| `grid.cells(y)`, `row_text(y)`, `width`, `height()`, `cursor`, `title` | Read the frame back. |
| `text_width(text)` | Counts the columns that `write` would take. |
| `screen.update(frame)` | Returns the output to send. Send all of it, in order. |
| `screen.invalidate()` | Makes the next update a full redraw. Call it after any resize, even one that ends at the old size, if some output was lost, or if anything else wrote to the terminal. |
| `diff(before, after)`, `redraw(frame)` | Do the same without a Screen, if you keep the last frame yourself. |

A `Style` has a `foreground` and a `background`, each `:default`, `:indexed(n)` or `:rgb(r, g, b)`, and can be `bold`, `dim`, `italic`, `underline`, `inverse` and `strikethrough`.

The output is for a terminal that's compatible with xterm and reads UTF-8. A redraw first ends any character, sequence or string that was left unfinished. It resets the terminal's style, scrolling margins, automatic wrapping, insert mode and character set, but no other mode, such as reverse video for the whole screen. If yours erases in the current background color, as most do, pass `Options { erases_in_color: true }` to `Screen.new`, `diff` or `redraw`. Areas that are filled with just a background color then take far fewer bytes.

You never say what moved. Rows that went up or down are scrolled, even if each went a different distance, as when a list is filtered. A run of cells that went left or right in its row, as in typing or a rolling chart, is moved by deleting and inserting cells. Text that moves both vertically and sideways in one frame may be written again.

A letter may have any number of accents, and a terminal may drop those that it has no room for. tmux 3.3a keeps 21 bytes of a cell, which is an "e" with ten.

## Titles
Call `frame.set_title("Mail (3)")` on each frame to name the terminal's window or tab. It needs no option. The title is sent when it differs from the last frame's, and in every redraw. A frame with no title leaves the terminal's as it is, and an empty title is sent like any other. **The terminal keeps the last title after your program ends,** so give your last frame the one that you want left there.

A title goes out as you gave it, however long it is, except that each control character, even a tab or a newline, becomes � as it's set. So a file's name or a message's subject can't send commands to the terminal. Nothing else is changed, so marks that change the direction of text are kept, and can disguise a name in a tab that honors them.

A terminal may be set to ignore titles, or refuse some and keep its old one. tmux 3.3a does that if the new one has a character that it doesn't know, such as 🩷 or U+2028, or is over about a megabyte.

## Panes
If your terminal has left and right margins, as xterm does, pass `Options { has_left_right_margins: true }` in the same places. A rectangle that moved up or down is then scrolled by itself, so at 160 × 48, scrolling one of two panes by a line takes about 130 bytes and not thousands. Every update leaves the margins and their mode off. A redraw turns them off too, which adds 6 bytes. Without the option nothing about them is ever sent, so a redraw can't mend them if another program left them on.

To ask a terminal, put it in raw mode and send `ESC [ ? 6 9 $ p` and then `ESC [ c`. Every terminal answers the second, with a sequence that ends in `c`, so read up to that. It has these margins if `ESC [ ? 6 9 ; 1 $ y` or `ESC [ ? 6 9 ; 2 $ y` came first. With another number, or no such answer, leave the option off. tmux 3.3a gives none, whatever terminal it runs in.

If you turn the option on and the terminal has no such margins, it scrolls the full width of a pane's rows. What's beside the pane then moves too, and stays wrong until it's written again or you call `invalidate`. The terminal may also take the margins for a request to save the cursor's position.

## Guarded characters
Terminals disagree on how wide some characters are, so the package guards these:
- every character that Unicode 14.0 didn't have, such as 🩷, and every one that's still unassigned;
- every character whose width has changed since Unicode 14.0, such as ☰;
- U+3248 to U+324F, such as ㉈;
- emoji that are made of several characters, flags, skin tones, vowel signs and syllables that have one, and soft hyphens;
- the signs that go before a number in Arabic and its neighbors, such as ۝, each of which is a cell of one column.

A guarded character takes some extra bytes, and may look wrong or be missing in its own columns. It may spoil a guarded character beside it too, as NOTES.md describes. The other cells and the cursor stay right. A terminal that's older than Unicode 14.0 may still disagree on other characters, and one of those can shift the rest of its row. Vim's built-in terminal isn't supported: it draws joiners, so there an emoji such as 👨‍👩‍👧 can spoil other cells or scroll the screen.

A syllable such as स्ते is spelled right wherever it stands, even at the right edge, on a terminal that gives it the same columns as the grid does. The package trusts that a letter or sign of the Indic scripts which takes one column alone never takes two in a syllable. One that has a character newer than Unicode 14.0 is only guarded like that character.

A vowel sign in a cell of its own, such as each of the two in ကား, is shown once even on a terminal that gives it no columns, which adds it to the cell on its left. It may be missing only in the first or last column, or beside an emoji or an unsettled character, which is one of the first three kinds above. A soft hyphen or a number sign is missing on a terminal that gives it no columns.

A row isn't moved sideways if it has a guarded character in or right of what would move. In a pane, one scrolls with the rest, unless it's at a side.

## Speed
An update of a screen of text at 240 × 70 stays under 16 ms. On the machine that was last measured, one that's full of colored text takes under 1 ms at 80 × 24, and 2 to 5 ms at 240 × 70 (test/large.stet). With left and right margins, and dozens of parts that each move in their own way, it took up to 11 ms.

A repeating pattern may take longer. **The worst that was measured at 240 × 70 is 25 ms,** among 1,500 frames, for diagonal stripes with left and right margins on. A screen of only a few kinds of cell in random order took up to 17 ms. A slower machine took 31 ms for a pattern of rings.

If many rows are alike, the search for a scroll or a pane can take time that grows with the square of the height. That only shows at thousands of rows, and the worst that was found took 8 seconds at 65,535.

## How short updates are
Moves are chosen by estimates, so an update isn't always the shortest possible. These are the worst that were measured, against making the known moves by hand. An update counts as a miss if it's longer than that by over 16 bytes and an eighth.

| What moved | Random cases | Misses | The worst, in bytes |
|-|-|-|-|
| The rows of a filtered list, of up to 93 rows | 20,000 | 0 | |
| The same, of 1,000 rows | 300 | 2 | **19,356 for 9,645** |
| A run in one row, plain or on a color | 200,000 | 11 | 296 for 245 |
| Runs, beside bars that change length | 20,000 | 43 | 1,394 for 1,065 |
| A pane, beside bars that change length | 20,000 | 25 | 3,089 for 2,537 |
| One or two panes, plain or on a color | 40,000 | 208 | 1,542 for 1,086 |

On a screen of over 256 rows, a row that's repeated very often is only matched with copies near where it's likely to have come from. A repeating pattern can mislead the estimates further, since it matches in many places: one of diagonal stripes took 2,058 bytes where 330 would do. The runs of one row move by at most four different distances, and at most 32 panes scroll in a frame.

## What's proved
About what the terminal shows, on a model of one that's described below:
- **The output turns the old screen into exactly the new one,** whatever was moved, and with either option on or off. Every character is whole and in its style, and the cursor is as the frame asks. The style is left plain, no margin is left set, and nothing wraps or moves off the screen. This leaves out the guarded characters' own columns, and a grid with no cells.
- `redraw` does that whatever the terminal was showing, even if it was left partway through a character, a sequence or a string, with a joiner waiting, in insert mode or in another character set. With `has_left_right_margins`, those margins may have been left on too.
- Without `has_left_right_margins`, no command about those margins is sent.
- If the frame has a title and any cells, the terminal ends with that title. If it has cells and no title, the terminal's is left as it was.
- A syllable that starts with a letter keeps each of its marks, at the right edge too, and gets none from a guarded character in the last column. Which cells count as syllables is only tested.
- A vowel sign in a cell of its own is shown once, and is gone once it's replaced. This leaves out a sign in the first or last column, an unsettled one, and one that a terminal has added to a guarded cell.

About the package itself:
- `screen.update` returns `diff` of the last frame and this one, or `redraw` at first and after `invalidate`.
- An unchanged frame emits nothing.
- An update is never longer than `redraw` of the same frame, or than the package's own update that only scrolls whole rows. It works those out too, and returns the shortest. That it finds the moves worth making is only tested.
- A title never holds a control character, and a text that has none is kept exactly.
- A grid never holds half of a wide character. `fill` changes just its rectangle, and blanks the rest of a wide character that it cuts. `write` changes no other row.
- `diff`, `redraw` and `screen.update` always return, and never panic unless memory runs out. With the same exception, there's no panic in making, filling or clearing a grid, placing its cursor, setting or removing its title, or reading a row that it has.

### Where the model stops
src/terminal.stet and src/style_codes.stet describe the model, and src/showing.stet says what it means for it to show a frame. It refuses what real terminals are known to differ on, such as erasing half of a wide character.

It lets a guarded character spoil as many columns as its parts could take, which for a syllable is just its own. With wrapping off, it refuses a letter or a syllable that has marks. One that may get no columns can spoil the cell on its left too. The other cells are proved right in spite of that. A vowel sign counts as shown if it's in its own column or on the cell to its left.

The proofs take it that the terminal is the grid's size, that CAN and then ESC \ end whatever it was partway through, and that U+200C uses up a waiting joiner. Those last two are tested on tmux, with output that's cut at each of its bytes.

These are only tested:
- that real terminals behave like the model, and cut the bytes into the same commands and characters. The model takes any title that has no control character, and any number of accents on a letter, but tmux doesn't. Left and right margins follow xterm's documentation, and have been run on the tests' emulator and once on Vim's terminal, but not on xterm;
- how wide each character is, and which ones are guarded, since the proofs take both from the package;
- what a guarded character's own columns show, that one which may be missing is sent at all, and that nothing of earlier text is left there, such as a vowel sign on a soft hyphen;
- the ways round two faults of tmux: a joiner that a cell would leave waiting, and a wide character that's cut in column 0.

## What's tested, or checked at run time
- The output is run on a strict emulator, which shares no code with the proof's terminal. The tests have generated runs of frames, with and without moved runs and rectangles, every pair of five-column rows of blank, narrow and wide cells, and every scroll of a nine-row screen. The emulator drops the first three kinds of guarded character, adds them to the cell before, or gives them one column or two. It gives soft hyphens, number signs, vowel signs and the tags in flags one column or none, and checks after each update that no vowel sign is missing, doubled or left over. Every character in Unicode is tested for whether it's guarded, and whether it may be left out. Every letter and sign of the scripts that have vowel signs is tested in a syllable at the right edge.
- test/tmux.stet replays about 1,200 runs on a real tmux, with every attribute and kind of color, with text that moves sideways, with titles, with syllables at the right edge, and after output that was cut off. It compares the cursor, the title and each column's text as the updates left them. Then it covers the guarded characters, and compares the styles.
- That output is short is tested: scrolled regions are found, even beside a sidebar or among rows that are all alike, and a redraw is no longer than writing every cell, unless it has guarded characters. An update for a band of rows that moved is tested to be within 16 bytes and an eighth of scrolling that band by hand. So are those for 1,000 filtered lists, 4,000 runs that moved sideways, and 800 panes or sets of runs beside bars, on plain and colored backgrounds.
- Panes of all kinds are tested against scrolling them by hand too, on both kinds of background, and at least 98 in 100 random cases are as close. The others can be a few hundred bytes longer, mostly where two panes of different heights touch and move alike, or where a pane is nearly blank.
- That a title is sent just once, only when it's new or in a redraw, and adds nothing but its own sequence, is tested on generated runs of frames. So is that removing one sends nothing. Every character in Unicode is tested for whether a title keeps it or has � for it.
- How `write` and `text_width` cut text into cells, and where `write` puts them, is tested. Each cell is checked as it's made, for taking one column or two and holding no control character, and a failure would panic. For `write` that's proved to be the only place that could. That it never happens, and that `text_width` doesn't panic, are only tested.
- The demo is tested to show a whole frame after any resize, on a simulated machine and on tmux.
- That painted text is never obeyed as a command rests on that check, and is tested.
