// Whether the window is as narrow as a phone's. The style sheets change at the same width.

fn is_narrow() -> Bool { Window.matches_media("(max-width: 36rem)") }

pub var is_phone = is_narrow()

task follow_window {
  loop {
    await Window.wait_for(["resize"])
    @is_phone = is_narrow()
  }
}
