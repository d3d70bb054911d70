// The timeline that's on the page. Only a var's own file can change it, so the claim in app.stet
// about `change` covers all that can happen to a body. Add nothing else here.
import ./occasions
import ./timeline { Timeline }

pub var timeline = occasions.timeline_for(occasions.opening)

pub fn change<E>(make_change: fn(edit Timeline) fails E) fails E { make_change(edit @timeline) }

// A handler calls this to show that the host has clicked, tapped or dropped something. It's only
// for claims, and takes the event because work that starts by itself doesn't have one.
pub fn heed(_press: PointerEvent) {}
