// Scrolls a phone's page to what the host has to see.

// A phone has room for the wish, the guest, the buttons and the joins, but only at the page's top.
// If it's too short even there, the masthead gives way.
pub fn bring_into_view(id: Str) {
  if not Window.matches_media("(max-width: 720px)") { return }
  Window.scroll("html", 0, 0)
  Window.scroll_into_view(id)
}
