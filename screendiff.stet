// Turns the frames of a full-screen terminal program into short runs of escape sequences.

pub module

import ./src/style

pub type Color = style.Color
pub type Style = style.Style
