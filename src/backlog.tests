with Backlog = Counter.new()

// Gives these bytes to a view, in one read. Returns how often it drew, and checks that it's
// on the screen at once, or a moment later if more was counted than it got.
fn drawings_for(bytes: Str, extra_bytes_counted: Str = "") -> Int {
  var session = ui.Session.new((10, 1)), drawings = 0
  for is_read in [false, true, false] {
    if is_read {
      drawings = 0
      Backlog.count_in(bytes + extra_bytes_counted)
      session.send_keys(bytes)
    }

    frame = session.render((edit provider) => with ui.View = edit provider {
      _ = ui.is_pressed(:char('z')) or ui.is_pressed(:up)
      update()
      if Backlog.is_empty() {
        drawings += 1
        ui.label("street")
      }
    })

    expect frame.text().contains("street") or (is_read and not extra_bytes_counted.is_empty())
    session.advance(1ms)
  }

  drawings
}

test "a hundred keys that arrive together are drawn no more often than one" {
  key = each("z", "k", "é", "\r", "\x1b[A", "\x1b[1;5C", "\x1bs", "\x01")
  expect drawings_for(key.repeat(100)) <= drawings_for(key)
}

test "Escs that term_ui has already handled don't hold the next drawing back" {
  for _ in 0..each(1..=4) { Backlog.count_in("\x1b") }
  expect drawings_for(each("z", "\x1b", "\x1b[A", "\x1b\x1b\x1b")) > 0
}

test "if too many keys were counted, the view is drawn a moment later" {
  expect drawings_for("z", extra_bytes_counted: "zz") > 0
}
