// The timeline that's on the page. Only a var's own file can change it, so the claim in app.stet
// about `change` covers all that can happen to a body. Add no other way to change it.
import ./occasions
import ./timeline { Timeline }

pub var timeline = occasions.timeline_for(occasions.opening)

pub live visit = @timeline.visit
pub live pool = @visit.pool

pub fn change<E>(make_change: fn(edit Timeline) fails E) fails E { make_change(edit @timeline) }

// A handler calls this to show that the host has clicked, tapped or dropped something. It's only
// for claims, and takes the event because work that starts by itself doesn't have one.
pub fn heed(_press: PointerEvent) {}
