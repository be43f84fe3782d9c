import server/scenarios { becomes_true, start_command }
import ../tests/emulator { Emulator }

test "a line of the log costs a small part of a redraw" {
  after = paint(80, 24, 2)
  expect screendiff.diff(paint(80, 24, 1), after).size < screendiff.redraw(after).size / 10
}

test "a tiny window can be painted" { expect paint(1, 1, 0).row_text(0) == " " }

// There are few sizes, so a window is often put back as it was.
table Window | width: Size | height: Size {
  usual      | 80          | 24
  narrow     | 30          | 24
  low        | 80          | 4
}

data Resize { pause_ms: u8, windows: [Window; 2] }

test "the frame after any resize is shown whole" (resizes: [Resize; 4]) with scenarios {
  scenarios.run(main, autostart: false, () => {
    demo = start_command("", has_terminal: true)
    expect becomes_true(1s, () => demo.terminal_output().contains("Orders"))
    for Resize { pause_ms, windows } in resizes {
      _ = tasks.sleep(Duration.from_ms(pause_ms))
      start = demo.terminal_output().size
      for window in windows { demo.resize(window.width, window.height) }
      while demo.terminal_output().size == start { _ = tasks.sleep(1ms) }

      // A resize may have left anything on the screen.
      (width, height) = (windows[1].width, windows[1].height)
      var shown = Emulator.used(width, height)
      shown.feed(demo.terminal_output()[start..])
      status = shown.row_text(height - 1)
      number = status.words().get(1)?.to_int() else panic("no frame's number in {status}")
      shown.expect_frame(paint(width, height, number - 1))
    }

    demo.signal(:term)
    expect demo.wait_for_exit(200ms) == 0
  })
}
