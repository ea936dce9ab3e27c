// Keeps whatever has the keyboard's focus in view. A browser doesn't see to that, since it counts
// what's behind the desk's bar as showing, and leaves a control that shows in part where it is.
import browser

const controls = ":is(button, input, select, summary, [role=button])"

// Room for the ring round a control.
const clearance = 4.0

// Whether the last thing that the player did was to press Tab.
var is_tabbing = false

// Whether the player is working the page by keyboard, and hasn't since scrolled it by hand.
var is_at_the_keys = false

task follow_the_keyboard {
  document.on_keydown(event => {
    @is_tabbing = event.key == "Tab"
    match event.key {
      "Tab" | "Enter" => @is_at_the_keys = true
      " " => @is_at_the_keys = not event.shift_key
      "PageUp" => @is_at_the_keys = false
      "ArrowUp" | "Home" if not is_in_a_field() => @is_at_the_keys = false
      else => {}
    }
  })

  // The page hears only the release of a Tab that comes in from the browser's own toolbar.
  document.on_keyup(event => if event.key == "Tab" { @is_at_the_keys = true })
  document.on_focusin(_ => {
    if @is_tabbing and document.active_element is some(focused) { bring_into_view(focused) }
  })

  loop {
    await Window.wait_for(["pointerdown", "wheel"])
    (@is_tabbing, @is_at_the_keys) = (false, false)
  }
}

// A field or a row of tabs keeps the arrow keys for itself, so they don't scroll the page.
fn is_in_a_field() -> Bool {
  document.active_element?.matches("input, select, [role=tab]") else false
}

// A control can move while it has the focus, as when the window shrinks, a warning appears above
// it, or its own press scrolls the page.
task keep_clear_of_the_bar {
  run while @is_at_the_keys

  loop {
    _ = await Window.next_frame()
    focused = document.active_element else continue
    if focused.matches(controls) and depth_behind_bar(focused) > 0.0 { bring_into_view(focused) }
  }
}

// If the element is too tall to fit, its top goes no higher than the window's.
fn bring_into_view(element: Element) {
  element.scroll_into_view(block: :nearest, inline: :nearest)
  depth = depth_behind_bar(element)
  room_above = element.get_bounding_client_rect().top
  if depth > 0.0 and room_above > 0.0 { window.scroll_by(0, min(depth + clearance, room_above)) }
}

// How far the element would have to rise to be clear of the bar. That's measured, since the bar
// grows when its words wrap.
fn depth_behind_bar(element: Element) -> F64 {
  if element.matches("dialog, dialog *, .desk-actions *") { return 0.0 }
  bar = document.query_selector(".desk-actions")?.get_bounding_client_rect() else return 0.0
  box = element.get_bounding_client_rect()
  if box.right <= bar.left or box.top >= bar.bottom { return 0.0 }
  max(0.0, box.bottom - bar.top)
}
