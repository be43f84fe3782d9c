// Vowel signs in cells of their own, which some terminals add to the cell on the left.

import screendiff { Grid, Screen }
import ./emulator { Drawing, Emulator }
import ./frames { frame_of }

// Shows the frames in turn on a terminal that draws the Burmese signs in one way, and returns the
// text in each column of the first row.
fn columns_after(frames: [Grid], drawing: Drawing) -> List<Text> {
  var screen = Screen.new(), terminal = Emulator.used(frames[0].width, frames[0].height())
  for sign in "\u{102c}\u{1038}".chars { terminal.drawings[sign] = drawing }
  for frame in frames { terminal.feed(screen.update(frame)) }
  terminal.rows[0].map(spot => spot.text)
}

test "Burmese keeps its vowels until they're removed" {
  drawing = each(Drawing.narrow, :as_mark)
  frames = ["ကား ok", "ခား ok", "ခ   ok"].map(line => frame_of(20, [line]))
  for shown, word in ["ကား", "ခား", "ခ"] {
    columns = columns_after(frames[..=shown], drawing)
    expect columns[..3].join("").replace(" ", "") == word
    expect columns[3..].join("").trim_end() == " ok"
  }

  expect columns_after(frames, drawing).join("").trim_end() == "ခ   ok"
}
