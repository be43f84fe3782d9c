// Shows frames in turn on the emulator, as a program would.

import screendiff { Grid, Options, Screen }
import ./emulator { Drawings, Emulator }

// A new screen, and a terminal that some other program has used.
pub data Session { screen: Screen, terminal: Emulator }

// The terminal is the frame's size, and the frame isn't shown yet.
pub fn Session.for_size_of(
  frame: Grid,
  drawings: Drawings = Map(),
  joins_emoji: Bool = true,
  options: Options = Options {},
) -> Session {
  used = Emulator.used(frame.width, frame.height())
  Session {
    screen: Screen.new(options),
    terminal: Emulator { ..used, drawings, joins_emoji, options },
  }
}

// Sends the frame's update, checks that the terminal then shows the frame, and returns the update.
pub fn Session.show(edit self, frame: Grid) -> Text {
  output = @screen.update(frame)
  @terminal.feed(output)
  @terminal.expect_frame(frame)
  output
}

// Shows and checks each frame, and returns the terminal as the last one left it.
pub fn shown(frames: [Grid], drawings: Drawings = Map(), joins_emoji: Bool = true) -> Emulator {
  var session = Session.for_size_of(frames[0], drawings, joins_emoji)
  for frame in frames { _ = session.show(frame) }
  session.terminal
}
