// What a terminal can do, beyond what every one that's compatible with xterm can.

pub data Options {
  // Whether the terminal gives erased cells the current background color (`bce` in terminfo). Most
  // do, and then colored areas take far fewer bytes. GNU Screen doesn't by default.
  erases_in_color: Bool = false,

  // Whether the terminal has left and right margins (DECLRMM and DECSLRM), as xterm does. A pane
  // can then be scrolled by itself. tmux 3.3a has none, and would show the wrong thing.
  has_left_right_margins: Bool = false,
}
