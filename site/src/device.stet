// What the page needs to know about the screen that it's on.
import ./picture/layout { Frame }

const less_motion = "(prefers-reduced-motion: reduce)"

pub var frame = fitting_frame()
pub var wants_stillness = Window.matches_media(less_motion)

fn fitting_frame() -> Frame {
  if Window.matches_media("(max-width: 700px)") { return :tall }
  (width, height) = Window.size()
  if width * 5 >= height * 9 { :low } else { :wide }
}

task follow_the_window {
  loop {
    await Window.wait_for(["resize", "focus"])
    @frame = fitting_frame()
    @wants_stillness = Window.matches_media(less_motion)
  }
}
