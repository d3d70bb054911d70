// Enter presses the button that has the focus, so that has to be the one whose move is previewed.
import browser
import ./hand

// The two buttons whose moves are previewed while something is held.
pub table Button | id: Str {
  give           | "give"
  set_free       | "set-free"
}

pub var previewed = Button.give

// This leaves the focus where it is.
pub fn preview(button: Button) { @previewed = button }

// A pointer takes the focus along with the preview. Window.focus would scroll a button that's
// partly off the screen, and move it from under the mouse.
pub fn preview_and_focus(button: Button) {
  if button == @previewed { return }
  preview(button)
  document.get_element_by_id(button.id)?.focus(prevent_scroll: true)
}

// Enter then gives whatever is held.
pub fn move_to_give() {
  if hand.held is not none { Window.focus(Button.give.id) }
}
