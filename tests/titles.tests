import random
import screendiff { Grid, Options, Screen, diff, redraw }
import ./frames { checked_diff, frame_of }
import ./random_frames { busy_frame, change, random_title, rearrange }
import ./sessions { Session, shown }
import ./titled_frames { inbox, titled }

const mail = "\u{1b}]2;Mail (3)\u{7}"

test "a new title is all that's sent" (options: Options) {
  output = checked_diff(inbox(3, none), inbox(3, "Mail (3)"), options)
  expect output == "^]2;Mail (3)\u{7}" and output.size == 13
}

test "a title that hasn't changed isn't sent again" (options: Options) {
  output = checked_diff(inbox(3, "Mail (3)"), inbox(4, "Mail (3)"), options)
  expect output == checked_diff(inbox(3, none), inbox(4, none), options) and output.size == 11
}

test "a title can change along with the cells" (options: Options) {
  expect checked_diff(inbox(3, "Mail (3)"), inbox(4, "Mail (4)"), options).size == 24
}

test "each redraw sends the title once" {
  var screen = Screen.new()
  first = screen.update(inbox(3, "Mail (3)"))
  expect first == redraw(inbox(3, none)) + mail and first.size == 61
  screen.invalidate()
  expect screen.update(inbox(3, "Mail (3)")) == first
  expect screen.update(inbox(3, "Mail (3)", width: 30)).count(mail) == 1
}

test "a title isn't clipped or guarded" (options: Options) {
  output = checked_diff(Grid.new(4, 1), titled(Grid.new(4, 1), "東京; caf\u{e9}.txt 👍🏽"), options)
  expect output == "^]2;東京; caf\u{e9}.txt 👍🏽\u{7}" and output.size == 31
}

test "removing a title sends nothing, and an empty one is sent" (options: Options) {
  var screen = Screen.new(options)
  _ = screen.update(inbox(3, "Mail (3)"))
  expect screen.update(inbox(3, none)) == ""
  expect screen.update(inbox(3, "Mail (3)")) == mail
  expect screen.update(inbox(3, "")) == "\u{1b}]2;\u{7}"
}

test "a grid with no cells needs no output, whatever its title" (first: Text?, second: Text?) {
  empty = each(Grid.new(0, 0), Grid.new(0, 3), Grid.new(3, 0))
  expect redraw(titled(empty, second)) == ""
  expect diff(titled(empty, first), titled(empty, second)) == ""
}

test "the title of a grid with no cells is sent with the next frame" {
  var screen = Screen.new()
  expect screen.update(titled(Grid.new(0, 0), "Mail (3)")) == ""
  expect screen.update(inbox(3, "Mail (3)")).size == 61
}

test "the title counts in the choice of a redraw" {
  before = frame_of(20, List.filled(20, "some text"[..]))
  var after = Grid.new(20, 20)
  after.write(0, 19, "x")
  expect diff(titled(before, "Mail (3)"), titled(after, "Mail (3)")) == redraw(after) + mail

  long = "a long subject ".repeat(20)
  expect not checked_diff(titled(before, long), titled(after, long)).contains("subject")
}

test "nothing in a title is obeyed" (start: Str) {
  attack = each("\u{7}x", "\u{1b}[2J", "\u{1b}\\x", "\u{18}x", "\u{1a}x", "\u{9c}x", "\r\n")
  frame = inbox(3, start + attack)
  _ = checked_diff(inbox(3, none), frame)
  _ = shown([frame])
}

test "a title only adds its own sequence to a run of updates" (seed: u32, options: Options) {
  var rng = random.new(seed), untitled_screen = Screen.new(options)
  (width, height) = (1 + rng.below(40), 1 + rng.below(12))
  var frame = busy_frame(edit rng, width, height), last_title: Text? = none
  var session = Session.for_size_of(frame, options: options)
  for _ in 0..20 {
    title = random_title(edit rng)
    wanted_title = title else copy session.terminal.title
    output = session.show(titled(frame, title))
    expect session.terminal.title == wanted_title

    untitled = untitled_screen.update(frame)
    sequence = if title is some(text) { "\u{1b}]2;{text}\u{7}" } else { "" }
    if title != last_title or output == redraw(titled(frame, title), options) {
      expect output == untitled + sequence
    } else {
      // Sending the title again can make a redraw the longer way.
      expect output == untitled or untitled == redraw(frame, options)
      expect not output.contains("\u{1b}]") and output.size <= untitled.size + sequence.size
    }

    last_title = title
    match rng.below(4) {
      0 => change(edit rng, edit frame)
      1 => rearrange(edit rng, edit frame)
      2 if rng.below(4) == 0 => frame.clear()
      else => {}
    }
  }
}
