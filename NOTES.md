# Notes

## Rules that must always hold
1. After I send an update, the terminal shows exactly the frame that I painted, except as rules 6 to 9 allow, and apart from any accents that it has no room for. The terminal is compatible with xterm, reads UTF-8, and is exactly as large as the grid. Vim's built-in terminal isn't supported.
2. If my frame hasn't changed, nothing is sent.
3. An update is never longer than a full redraw. That's the package's own `redraw`, which clears the screen and writes what isn't blank.
4. I never see half of a wide character, in a grid or on the terminal. That includes the screen's edge, a pane's side and both ends of a run that was moved.
5. Text that I paint, or set as a title, can't take control of the terminal, whoever wrote it.
6. A character of disputed width, such as an emoji that's made of several characters, has the columns that the grid gives it. A terminal that draws it otherwise may show it badly in those columns, or not at all, and unless it's a syllable, it may lose its marks in the last column. Every other cell is still right, except as rules 8 and 9 allow.
7. An unsettled character may look wrong, or be missing, in its own columns. It never moves or spoils another cell, misplaces the cursor or scrolls the screen, whether the terminal gives it no columns, one or two, and wherever it stands in its cell, except as rule 8 allows. The unsettled characters are those that Unicode 14.0 didn't have, those whose width has changed since, and U+3248 to U+324F.
8. Characters of disputed width, including unsettled ones, may spoil each other while they stand side by side, except as rule 9 says.
9. A vowel sign in a cell of its own is shown once. A terminal that gives it no columns may show it on the cell to its left, where it stays even after that cell has changed. It may be missing only in the first or last column, or beside an emoji or an unsettled character. It's never shown twice, and nothing of it remains once I've changed or removed it.
10. A vowel sign or a number sign never moves another cell or misplaces the cursor.
11. After `invalidate`, the next update and those after it show my frames, wherever my earlier output was cut off, and even if another program left a string unfinished, or insert mode or another character set on. With `has_left_right_margins`, that's so even if those margins were left on.
12. Moving text never costs me bytes. No update is longer than it would be if only whole rows were scrolled, apart from the reset of the left and right margins in a redraw.
13. No update leaves a margin set, or the mode for left and right margins on.
14. Without `has_left_right_margins`, nothing about those margins is ever sent, and every update is right on a terminal that has none, such as tmux 3.3a.
15. After an update, the terminal's title is my frame's, if that has a title and any cells, and the terminal doesn't refuse it. One that does may keep its old title.
16. Sending a title changes no cell and doesn't move the cursor.
17. If I never set a title, nothing about one is ever sent, and titles cost me no bytes.
18. A syllable that the terminal gives the grid's two columns is spelled as I painted it, at the right edge too, and never wraps or scrolls the screen.

## Other rules
- A frame includes its cursor, so moving, showing or hiding that is a change. A cursor outside the grid is hidden.
- A frame includes its title. A new or cleared grid has none, and an empty title isn't the same as none.
- A title is sent as ESC ] 2 ; then its UTF-8 and then BEL, at the end of the update. It's never clipped, and no character in it is guarded or left out, not even a mark that changes the direction of text.
- Each control character in a title (U+0000 to U+001F and U+007F to U+009F, so even a tab or a newline) becomes U+FFFD when the title is set, and reads back so. Nothing else in it is changed, even to suit a terminal that would refuse it.
- An update sends the title once if the last frame had another or none. A redraw sends it once, even a redraw that's only chosen for being shorter, and its bytes count in that choice. Otherwise it isn't sent again.
- A frame with no title leaves the terminal's title as it is, so removing one sends nothing.
- Every update leaves the terminal's style plain. A redraw also resets the scrolling margins, turns automatic wrapping on and insert mode off, and brings back the ordinary character set. With `has_left_right_margins` it turns those off too, which takes 6 bytes. Later updates rely on that.
- A redraw starts with CAN and then ESC \, which end anything that was left unfinished. It sends U+200C before it clears the screen, for any joiner that's waiting. Those take 6 bytes.
- A frame of another size than the last is redrawn in full. A grid with no cells needs no output, whatever its title.
- Painting over half of a wide character turns the other half into a space in the old style. A wide character that's cut by the grid's edge is shown as a space.
- Characters that take no space are left out if they have nothing to attach to in the same `write`. So are marks that change the direction of text, and a joiner at the end of a cell.
- A letter's accents aren't limited, and all of them are sent.
- A character of ambiguous East Asian width takes one column. A cluster that's wider than two columns is cut into several cells, with each vowel sign in its letter's cell if it fits.
- The disputed widths are those of joined emoji, flags, skin tones, vowel signs and syllables that have one, soft hyphens, number signs, cells with a format character other than the non-joiner, and unsettled characters, which include the unassigned ones. Each costs some extra bytes.
- A syllable is a cell of letters and signs from the scripts of South and Southeast Asia, with any accents and joiners, and nothing unsettled. Each letter or sign is trusted to take at most one column.
- The Arabic, Syriac and Kaithi signs that go before a number are each a cell of one column, wherever they stand. These number signs are U+0600 to U+0605, U+06DD, U+070F, U+0890, U+0891, U+08E2, U+110BD and U+110CD. As with a soft hyphen, an accent that follows one is left out.
- A soft hyphen or a number sign is guarded as an unsettled character is. It's missing on a terminal that gives it no columns, and so is a vowel sign in the last column.
- A vowel sign that's shown on the cell to its left has that cell's style. The second of two such signs is shown on the blank column of the first.
- An emoji that the terminal draws too wide may cover an unsettled character right after it. Of two unsettled characters side by side, either may spoil the other, and the second may add a mark to an emoji that covers the first. All that lasts only while they're side by side.
- A one-column character of disputed width that has marks, such as ☺ with U+FE0E, may lose them in the last column. They stay on the cell to its left only if that one's width is disputed too and it isn't a syllable that starts with a letter, and only until either cell changes.
- Scrolling the whole screen may add lines to the terminal's scrollback, unless the program is on the alternate screen.
- A band of whole rows that has only moved up or down is scrolled where that's shorter, however far it moved and however alike its rows are, even if other rows change in the same frame. That holds for any number of bands that keep their order, however many different distances they move. They're chosen by estimates, so a scroll that would save only a few bytes can be passed up.
- On a screen of over 256 rows, a row that's repeated very often is only matched with the copies near where it's likely to have come from, so many bands of such rows may be scrolled less well.
- A run of cells that has moved left or right in its row, styles and all, is moved where that's shorter, however far it went. Several runs in a row may move, and other cells may change.
- With `has_left_right_margins`, a rectangle that has moved up or down is scrolled by itself where that's shorter, however far it moved and wherever it is. Several may scroll in one frame, each in its own way.
- Runs and rectangles are moved whatever the background, and whatever else changes beside them. They're chosen by estimates too, and may move in the same frame as each other and as whole rows. Text that moves both vertically and sideways in one frame may be written again.
- A run needs at least three cells to be found, or up to six on a screen that's over 512 columns wide. The runs of one row move by at most four different distances, and at most 32 panes scroll in a frame.
- An insert that's wider than the text that it pushes along is sent as two.
- A row is written again, and not moved sideways, if it has a guarded character in or to the right of what would move. A guarded character in a pane scrolls with it, unless it's in the pane's first column. There, or just right of the pane, it's blanked and written again.
- A wide character that a move would cut in half is blanked first.
- An update of a screen of text at 240 × 70 takes under 16 ms, with either option on or off. A repeating pattern may take longer.
