// On a narrow screen the aircraft points up, so that its seats stay large enough to touch.
const narrow = "(max-width: 760px)"

pub var is_upright = Window.matches_media(narrow)

task follow_width {
  loop {
    await Window.wait_for(["resize"])
    @is_upright = Window.matches_media(narrow)
  }
}
