// What the page needs to know about the screen that it's on.
const narrow_screen = "(max-width: 700px)"
const less_motion = "(prefers-reduced-motion: reduce)"

pub var is_narrow = Window.matches_media(narrow_screen)
pub var wants_stillness = Window.matches_media(less_motion)

task follow_the_window {
  loop {
    await Window.wait_for(["resize", "focus"])
    @is_narrow = Window.matches_media(narrow_screen)
    @wants_stillness = Window.matches_media(less_motion)
  }
}
