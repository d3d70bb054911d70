// Scrolls a phone's page to what the host has to see.

// The styles say what a phone is. This is read from them as the page is built.
const screens: Str = embed "../screens.css"
const phone_query = query_for("phone")

fn query_for(kind: Str) -> Text {
  rest = screens.cut_text("@custom-variant {kind} (@media ").1 else panic("no screen is a {kind}")
  rest.cut_text(");").0
}

// A phone has room for the wish, the guest, the buttons and the joins, but only at the page's top.
// If it's too short even there, the masthead gives way.
pub fn bring_into_view(id: Str) {
  if not Window.matches_media(phone_query) { return }
  Window.scroll("html", 0, 0)
  Window.scroll_into_view(id)
}
