// Whether the window is too narrow for the figures to go beside the diagram.

const narrow = "(max-width: 860px)"

pub var is_narrow = Window.matches_media(narrow)

task follow_window_width {
  loop {
    await Window.wait_for(["resize"])
    @is_narrow = Window.matches_media(narrow)
  }
}
