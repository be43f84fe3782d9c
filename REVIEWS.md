# Reviews

## 2027-01-07
Three bugs were found. Two only cost bytes, and the third needs output to be lost at an unlucky place. No update that was sent whole left a wrong screen, and nothing panicked.

### What was tried
- About 200,000 updates on tmux 3.3a, from 1 × 1 to 70 × 9, with the text, styles and cursor compared after each. They had scrolls, slides and titles, and about 80 kinds of text, such as long emoji, keycaps, old Hangul, Thai, Indic scripts and unsettled characters.
- The width of every character that glibc 2.36 knows, alone and after a letter. Each that isn't guarded agrees with it.
- Two million strings of joiners, selectors, marks and emoji, and runs of 100,000 of each, for a panic or a slow `write`.
- 16,000 pairs of frames of code, logs, tables and charts, with known moves, against making those moves by hand. Bands of whole rows were nearly always as short.
- Times on 13 kinds of content and on guarded text, with left and right margins. The worst was 24 ms at 240 × 70, and 254 ms at 600 × 200.
- A redraw that's cut off at each of its bytes, and then sent again.

There's no xterm here, so left and right margins still haven't been run on a terminal that has them.

### Bugs
The first two use these frames, with `dark = Style { background: :indexed(234) }`.

```stet
fn number(n: Int) -> Text { (n * n * n * 7919 % 100_000).zero_pad(5) + " " }

fn with_text(bar: Int, left: Int, style: Style) -> Grid {
  var frame = Grid.new(80, 24)
  frame.fill(0, 0, 80, 24, style)
  for y in 0..20 {
    frame.write(0, y, "█".repeat(bar + y * 7 % 25), style)
    frame.write(50, y, "| cpu {y}", style)
  }

  for y in 20..24 {
    frame.write(-left, y, List.filled_by(20, i => number(20 * y + i)).join(""), style)
  }

  frame
}

fn with_log(bar: Int, top: Int, style: Style) -> Grid {
  var frame = Grid.new(160, 48)
  frame.fill(0, 0, 160, 48, style)
  for y in 0..48 {
    frame.write(0, y, "█".repeat(bar + y * 7 % 25), style)
    frame.write(80, y, "|" + number(top + y).repeat(3), style)
  }

  frame
}
```

**1. On a colored background, a pane isn't scrolled if bars beside it change length.**
- Input: `diff(with_log(10, 0, dark), with_log(8, 1, dark), Options { has_left_right_margins: true })`. The log scrolls by one row, and each bar gets two cells shorter.
- Right answer: the log is scrolled, in about 504 bytes or fewer. The package itself takes 62 to go to `with_log(10, 1, dark)`, and 442 from there. NOTES.md says that a rectangle is scrolled "where that's shorter", and README.md allows estimates to miss by "a few hundred bytes".
- It did: sent 1,419 bytes with no scroll, as many as without the option. With `Style {}` in place of `dark` it scrolls, and sends 474. It also happens at 80 × 24, with `erases_in_color`, and with bars that grow on an RGB background. In some like frames it did scroll, but slid the bars too, and sent 1,575 bytes where about 560 would do.

**2. On a colored background, text isn't moved sideways if bars in other rows change length.** This needs no option.
- Input: `diff(with_text(10, 0, dark), with_text(8, 1, dark))`. Four rows move left by one column, and each bar gets two cells shorter.
- Right answer: the four rows are moved, in about 311 bytes or fewer. The package itself takes 119 to go to `with_text(10, 1, dark)`, and 192 from there. NOTES.md says that a run is moved "where that's shorter", and that other cells may change.
- It did: sent 520 bytes, and wrote all four rows again. With `Style {}` it moves them, and sends 222. With 12 rows of each kind and RGB colors, it sent 1,127 bytes where 758 would do.

**3. On tmux, the redraw after lost output can drop a character and shift its row.**
- Input: a 20 × 3 frame with "漢字 é" in row 0 and "👨‍👩‍👧" in row 1. Send its first update only up to the end of the first U+200D. Call `invalidate`, and send the next update in the same write.
- Right answer: the frame is shown. That's rule 11, and the comment on `invalidate` says to call it when "some output was lost".
- It did: tmux 3.3a showed row 0 as "字 é", starting in column 0, and another update of the same frame left it so. A cut inside the character after a joiner does the same. No other cut did, and nor did this one with a pause of 0.2 s before the redraw.

### For the owner to decide
The first three are gaps that README.md or NOTES.md names, and each was seen on tmux 3.3a.
- **Should a title that tmux refuses leave the old one up?** After "Invoice overdue" and then "Thanks 🩷", the tab still names the first message, with no warning.
- **Should a title keep marks that change the direction of text?** "a", U+202E, "txt.exe" reaches tmux as it is, so a sender could disguise a name in a tab that honors those marks. Painted text has them left out.
- **Is it acceptable that a guarded character can vanish without a trace?** "a🩷b" shows as "a  b", and 👨‍👩‍👧‍👦 loses its fourth person.
- **Should a letter's accents be limited?** tmux keeps 21 bytes of a cell, so an "e" with 12 accents shows 10. The other cells stay right, but rule 1 has no exception for it.
- **How far may estimates miss on a colored background?** Even when nothing else changed, a nearly blank pane that moved 13 rows took 2,383 bytes where about 925 would do, and a pane of hex digits that moved 31 rows took 3,470 for about 2,720. README.md says "a few hundred".

## 2027-01-07, a second look
Two bugs were found. One costs bytes, and the other is in the demo. The package itself left no wrong screen on a supported terminal, and nothing panicked.

### What was tried
- Left and right margins on a real terminal that has them, which is Vim 9.0's. There were 4,000 updates of letters, wide characters and emoji, of which 2,787 scrolled a pane. The text, styles and cursor were right after each, though every run began with margins, origin mode and insert mode left on. With accents added, 4 runs of 40 went wrong. In the one that was traced, Vim wrapped an accent in the last column during a first redraw. README.md doesn't support that terminal, and there's still no xterm here.
- Real translated text in 146 languages, in two panes that scroll and slide, for about 4,300 updates on tmux 3.3a at up to 301 × 90. The differences that were looked at were all in a guarded character's own columns.
- The bytes for many bands at once, 4 to 32 panes, a popup over scrolling text, panes in 11 languages, and text that moves two ways at once. In 10,500 updates, turning margins on never cost more than 56 bytes.
- 4,800 updates with no title, against the package as it was before titles. Each was the same, byte for byte.
- Times on seven patterns at up to 1,000 × 300, 80 × 5,000 and 10,000 × 24, of which the worst was 0.7 s. Writing a line of ten million characters took 0.6 s.
- The code points that glibc 2.36 doesn't know, in planes 0 and 1 and a sample of the rest. None is sent unguarded.
- The demo, resized while it runs, and with no terminal.

### Bugs
**1. When rows move by more than about eight different distances, some aren't scrolled.** Filtering a list or folding code does that.

```stet
fn number(n: Int) -> Text { (n * n * n * 7919 % 100_000).zero_pad(5) + " " }

fn list(width: Size, height: Size, lines: [Int]) -> Grid {
  var frame = Grid.new(width, height)
  for y, line in lines {
    frame.write(0, y, List.filled_by(width / 6 - 2, i => number(20 * line + i)).join(""))
  }

  frame
}
```

- Input: with `all = List.filled_by(48, i => i)`, `diff(list(80, 48, all), list(80, 48, all.filter(i => i % 3 != 2)))`. Every third row is removed, and the others close up.
- Right answer: 125 bytes or fewer. Moving to each removed row and sending ESC [ M, from the bottom up, takes that many, and tmux then shows the frame. NOTES.md says that a band is scrolled where that's shorter, "even if other rows change in the same frame". It gives limits for runs and panes, but none for bands.
- It did: sent 814 bytes, or 635 with `has_left_right_margins`. At 240 × 70 it sent 6,043, where 181 would do. At 80 × 48, removing every sixth row takes 56 bytes, but every fifth takes 255, where 71 would do. Inserting rows has the same fault.

**2. The demo stays garbled if its window is resized and put back between two frames.** Those are 50 ms apart, so it's rare by hand.
- Input: run tmp/demo in a 60 × 8 tmux window, and after a second run `tmux resize-window -x 30 -y 4 \; resize-window -x 60 -y 8`.
- Right answer: the next frame is shown whole. README.md says to call `invalidate` after a resize, and offers the demo as a whole program to learn from.
- It did: in every later frame that was captured, an old order stood in place of the "Orders" bar, and the last row read just "32" or the like, in place of "Frame 32 of 100".

### For the owner to decide
- **May a syllable be misspelled at the right edge?** On 10 × 2, "12345678क्षे" ends up in tmux as क ् े ष, with the vowel on the wrong letter. tmux gives it the same two columns as the grid does, and has it right if it's sent as plain text. Hindi, Odia, Assamese and Telugu text all met this. Rule 6 lets marks be lost there, but doesn't say that they may move.
- **Should text that moves up and sideways at once be moved?** When an 80 × 24 editor scrolls to line 100 and its line numbers get a column wider, the update takes 1,803 bytes. As two frames it takes 178. Panning by one row and one column takes 1,968, against 281. NOTES.md says that runs may move in the same frame as whole rows, but not whether the same text may do both.
- **Is 16 ms still the limit at 240 × 70?** The ticket for panes set it, and README.md's worst figure is about 15 ms. With margins on, rings of " .:-=+*#" that are four columns wide and move by one ring took 21 to 31 ms. On the same machine, test/large.stet's two panes took 11 ms.
