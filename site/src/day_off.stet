// What the host makes on a day off, which is kept while they're away and after the page is closed.
import storage
import ./link
import ./pool { Move }
import ./timeline { Timeline }
import ./visit { Visit }

// The moves that make the newest body from any tab, spelled as in a link.
live saved = storage.slot("seven-armed-guest.day-off", "")

// This tab's own day off as the host left it, with its Undo and Redo.
var left = Timeline(Visit())

pub fn save(moves: [Move]) {
  text = link.encode(moves)
  if text != @saved.value { @saved.set(text) }
}

pub fn leave(timeline: Timeline) { @left = timeline }

// A body that was saved elsewhere is made again on top, so that Undo leads back to this tab's own.
pub fn resume() -> Timeline {
  var timeline = @left
  moves = link.salvage(@saved.value)
  if moves != timeline.visit.moves {
    timeline.start_over()

    // Saved text may be damaged, and then the host gets as much of it as makes sense.
    for move in moves {
      timeline.play(move) catch _ { break }
    }
  }

  timeline
}
