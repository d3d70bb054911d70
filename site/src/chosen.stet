// The body in the middle of the pool, to which meals and offers go.
import ./choice
import ./figure { Figure }
import ./pool { Body }
import ./stage
import ./visit { Visit }

pub var body = Body.guest

tested claim stage.pool.has(@body)

pub live star = stage.pool.star_of(@body)
pub live figure = Figure.of(@star)

pub fn bring(next: Body) { @body = next }

// These two are called once the attempt on the page has changed from `before`.
pub fn follow_step(before: Visit) { @body = choice.after_step(@body, before, stage.visit) }

pub fn follow_undo(before: Visit) { @body = choice.after_undo(@body, before, stage.visit) }
