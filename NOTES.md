# Notes

## Rules that must always hold
1. After I send an update, the terminal shows exactly the frame that I painted, except as rules 6 and 7 allow, and apart from any accents that it has no room for. That's on a terminal of the grid's size which README.md supports.
2. If my frame hasn't changed, nothing is sent.
3. An update is never longer than the package's own `redraw`, which clears the screen and writes what isn't blank. Nor is it longer than it would be if only whole rows were scrolled.
4. I never see half of a wide character, in a grid or on the terminal. That includes the screen's edge, a pane's side and both ends of a run that was moved.
5. Text that I paint, or set as a title, can't take control of the terminal, whoever wrote it.
6. A guarded character has the columns that the grid gives it. A terminal may show it badly there, or not at all, and guarded characters may spoil each other while they stand side by side. Whatever width the terminal gives to any part of one, it never moves or spoils any other cell, misplaces the cursor or scrolls the screen.
7. Two kinds of guarded character have rules of their own, which outrank rule 6.
   - A syllable that the terminal gives the grid's columns is spelled as I painted it, at the right edge too, and never wraps.
   - A vowel sign in a cell of its own is shown once. A terminal that gives it no columns may show it on the cell to its left, where it stays even after that cell has changed. It may be missing only in the first or last column, or beside an emoji or an unsettled character. Nothing of it remains once I've changed or removed it.
8. After `invalidate`, the next update and those after it show my frames, wherever my earlier output was cut off, and even if another program left a string unfinished, or insert mode or another character set on.
9. No update leaves a margin set, or the mode for left and right margins on. With `has_left_right_margins`, rule 8 holds even if those margins were left on. Without it, nothing about them is ever sent, so every update is right on a terminal that has none.
10. After an update, the terminal's title is my frame's, if that has a title and any cells, and the terminal doesn't refuse it. Sending one changes no cell and doesn't move the cursor. For a frame with no title, nothing about one is sent.

## Other rules
### Frames
- A frame includes its cursor and its title, so changing either is a change. A cursor outside the grid is hidden.
- A frame of another size than the last is redrawn in full. A grid with no cells needs no output, whatever its title.
- Painting over half of a wide character turns the other half into a space in the old style. A wide character that's cut by the grid's edge is shown as a space.
- Characters that take no space are left out if they have nothing to attach to in the same `write`. So are marks that change the direction of text, and a joiner at the end of a cell.
- A character of ambiguous East Asian width takes one column. A cluster that's wider than two columns is cut into several cells, with each vowel sign in its letter's cell if it fits.
- The number signs are U+0600 to U+0605, U+06DD, U+070F, U+0890, U+0891, U+08E2, U+110BD and U+110CD. Each is a cell of one column, wherever it stands. An accent that follows one, or follows a soft hyphen, is left out.

### Output
- A redraw starts with CAN and then ESC \, and sends U+200C before it clears the screen, for any joiner that's waiting. Those take 6 bytes, and with `has_left_right_margins` it takes 6 more to turn those margins off.
- A title is sent once, at the end of the update, as ESC ] 2 ; then its UTF-8 and then BEL. That's so even in a redraw that's only chosen for being shorter, and its bytes count in that choice. The control characters that it can't hold are U+0000 to U+001F and U+007F to U+009F, and it reads back with U+FFFD for each.
- Scrolling the whole screen may add lines to the terminal's scrollback, unless the program is on the alternate screen.

### Guarded characters
- A syllable is a cell of letters and signs from the scripts of South and Southeast Asia, with any accents and joiners, and nothing unsettled.
- A soft hyphen or a number sign is guarded as an unsettled character is. It's missing on a terminal that gives it no columns, and so is a vowel sign in the last column.
- A vowel sign that's shown on the cell to its left has that cell's style. The second of two such signs is shown on the blank column of the first.
- An emoji that the terminal draws too wide may cover an unsettled character right after it. Of two unsettled characters side by side, either may spoil the other, and the second may add a mark to an emoji that covers the first.
- A guarded character that isn't a syllable may lose its marks in the last column. Those of a one-column one, such as ☺ with U+FE0E, stay on the cell to its left only if that's guarded too and isn't a syllable that starts with a letter, and only until either cell changes.

### Moves
- Bands of whole rows, runs of cells and panes are each moved where that seems shorter, however far they went, however alike their rows or cells are, whatever the background and whatever else changes. Any number of bands may scroll if they keep their order, and all three kinds may move in one frame.
- A run only counts as moved if its styles moved with it.
- An insert that's wider than the text that it pushes along is sent as two.
- A wide character that a move would cut in half is blanked first. A guarded one in a pane's first column, or just right of the pane, is blanked and written again.
