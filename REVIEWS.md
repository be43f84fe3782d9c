# Reviews

## 2027-01-07
Three bugs were found. Two only cost bytes, and the third needs output to be lost at an unlucky place. No update that was sent whole left a wrong screen, and nothing panicked.

### What was tried
- About 200,000 updates on tmux 3.3a, from 1 × 1 to 70 × 9, with the text, styles and cursor compared after each. They had scrolls, slides and titles, and about 80 kinds of text, such as long emoji, keycaps, old Hangul, Thai, Indic scripts and unsettled characters.
- The width of every character that glibc 2.36 knows, alone and after a letter. Each that isn't guarded agrees with it.
- Two million strings of joiners, selectors, marks and emoji, and runs of 100,000 of each, for a panic or a slow `write`.
- 16,000 pairs of frames of code, logs, tables and charts, with known moves, against making those moves by hand. Bands of whole rows were nearly always as short.
- Times on 13 kinds of content and on guarded text, with left and right margins. The worst was 24 ms at 240 × 70, and 254 ms at 600 × 200.
- A redraw that's cut off at each of its bytes, and then sent again.

There's no xterm here, so left and right margins still haven't been run on a terminal that has them.

### Bugs
The first two use these frames, with `dark = Style { background: :indexed(234) }`.

```stet
fn number(n: Int) -> Text { (n * n * n * 7919 % 100_000).zero_pad(5) + " " }

fn with_text(bar: Int, left: Int, style: Style) -> Grid {
  var frame = Grid.new(80, 24)
  frame.fill(0, 0, 80, 24, style)
  for y in 0..20 {
    frame.write(0, y, "█".repeat(bar + y * 7 % 25), style)
    frame.write(50, y, "| cpu {y}", style)
  }

  for y in 20..24 {
    frame.write(-left, y, List.filled_by(20, i => number(20 * y + i)).join(""), style)
  }

  frame
}

fn with_log(bar: Int, top: Int, style: Style) -> Grid {
  var frame = Grid.new(160, 48)
  frame.fill(0, 0, 160, 48, style)
  for y in 0..48 {
    frame.write(0, y, "█".repeat(bar + y * 7 % 25), style)
    frame.write(80, y, "|" + number(top + y).repeat(3), style)
  }

  frame
}
```

**1. On a colored background, a pane isn't scrolled if bars beside it change length.**
- Input: `diff(with_log(10, 0, dark), with_log(8, 1, dark), Options { has_left_right_margins: true })`. The log scrolls by one row, and each bar gets two cells shorter.
- Right answer: the log is scrolled, in about 504 bytes or fewer. The package itself takes 62 to go to `with_log(10, 1, dark)`, and 442 from there. NOTES.md says that a rectangle is scrolled "where that's shorter", and README.md allows estimates to miss by "a few hundred bytes".
- It did: sent 1,419 bytes with no scroll, as many as without the option. With `Style {}` in place of `dark` it scrolls, and sends 474. It also happens at 80 × 24, with `erases_in_color`, and with bars that grow on an RGB background. In some like frames it did scroll, but slid the bars too, and sent 1,575 bytes where about 560 would do.

**2. On a colored background, text isn't moved sideways if bars in other rows change length.** This needs no option.
- Input: `diff(with_text(10, 0, dark), with_text(8, 1, dark))`. Four rows move left by one column, and each bar gets two cells shorter.
- Right answer: the four rows are moved, in about 311 bytes or fewer. The package itself takes 119 to go to `with_text(10, 1, dark)`, and 192 from there. NOTES.md says that a run is moved "where that's shorter", and that other cells may change.
- It did: sent 520 bytes, and wrote all four rows again. With `Style {}` it moves them, and sends 222. With 12 rows of each kind and RGB colors, it sent 1,127 bytes where 758 would do.

**3. On tmux, the redraw after lost output can drop a character and shift its row.**
- Input: a 20 × 3 frame with "漢字 é" in row 0 and "👨‍👩‍👧" in row 1. Send its first update only up to the end of the first U+200D. Call `invalidate`, and send the next update in the same write.
- Right answer: the frame is shown. That's rule 11, and the comment on `invalidate` says to call it when "some output was lost".
- It did: tmux 3.3a showed row 0 as "字 é", starting in column 0, and another update of the same frame left it so. A cut inside the character after a joiner does the same. No other cut did, and nor did this one with a pause of 0.2 s before the redraw.

### For the owner to decide
The first three are gaps that README.md or NOTES.md names, and each was seen on tmux 3.3a.
- **Should a title that tmux refuses leave the old one up?** After "Invoice overdue" and then "Thanks 🩷", the tab still names the first message, with no warning.
- **Should a title keep marks that change the direction of text?** "a", U+202E, "txt.exe" reaches tmux as it is, so a sender could disguise a name in a tab that honors those marks. Painted text has them left out.
- **Is it acceptable that a guarded character can vanish without a trace?** "a🩷b" shows as "a  b", and 👨‍👩‍👧‍👦 loses its fourth person.
- **Should a letter's accents be limited?** tmux keeps 21 bytes of a cell, so an "e" with 12 accents shows 10. The other cells stay right, but rule 1 has no exception for it.
- **How far may estimates miss on a colored background?** Even when nothing else changed, a nearly blank pane that moved 13 rows took 2,383 bytes where about 925 would do, and a pane of hex digits that moved 31 rows took 3,470 for about 2,720. README.md says "a few hundred".
