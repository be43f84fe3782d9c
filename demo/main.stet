// Shows a scrolling log for five seconds, and then says how many bytes that took.

import screendiff { Grid, Screen, Style }
import system { Stdout }
import tasks
import terminal

const frame_count = 100
const frame_time = 50ms

const cities: List<Text> = ["Oslo", "東京", "Zürich", "서울", "Nairobi", "北京", "São Paulo"]
const bar = Style { foreground: :indexed(15), background: :indexed(4), bold: true }

data Totals { sent: Int = 0, redrawn: Int = 0 }

// Paints the whole frame from nothing. Finding what changed is the package's job.
fn paint(width: Size, height: Size, tick: Size) -> Grid {
  var frame = Grid.new(width, height)
  for y in 1..height - 1 {
    order = tick / 2 + y
    frame.write(1, y, "#{order.zero_pad(4)}", Style { dim: true })
    frame.write(8, y, cities[order % cities.size])
    frame.write(19, y, "■".repeat(1 + order * order % 23), Style { foreground: :indexed(2) })
  }

  for y in [0, height - 1] { frame.fill(0, y, width, 1, bar) }
  frame.write(1, 0, "Orders", bar)
  frame.write(1, height - 1, "Frame {tick + 1} of {frame_count}", bar)
  frame
}

fn animate(window: terminal.Screen) -> Totals {
  var screen = Screen.new(), totals = Totals {}
  for tick in 0..frame_count {
    (width, height) = window.size()
    frame = paint(width, height, tick)
    output = screen.update(frame)
    Stdout.write(output)
    totals.sent += output.size
    totals.redrawn += screendiff.redraw(frame).size

    // A resize spoils the screen, even if the window is back to its old size by the next frame.
    tasks.limit_waits(frame_time, () => {
      while window.wait_for_resize() { screen.invalidate() }
    })

    if tasks.is_canceled() { break }
  }

  totals
}

fn main() {
  (totals, _) = terminal.full_screen(1s, animate)
  Console.print("Sent {totals.sent} bytes. Redrawing each frame would have sent {totals.redrawn}.")
}
