// The keyboard's shortcuts.
import widgets/shortcuts { Command }
import ./chosen
import ./focus
import ./hand
import ./host
import ./pool { Food, Wedge }
import ./rewind
import ./stage

pub type Shortcut =
  | take_food(Food)
  | next_wedge
  | next_body
  | aim(Int)
  | flip
  | set_free
  | toss
  | put_down
  | undo
  | redo

pub fn commands(menu: [Food]) -> List<Command<Shortcut>> {
  var list = List<Command<Shortcut>>()
  for food in menu {
    list.push(Command { id: :take_food(food), label: food.label, keys: "{food.wedge_size}" })
  }

  list + [
    Command { id: :next_wedge, label: "Pick up the next wedge", keys: "w" },
    Command { id: :next_body, label: "Bring the next body to the middle", keys: "b" },
    Command { id: :aim(-1), label: "Aim counterclockwise", keys: "left" },
    Command { id: :aim(1), label: "Aim clockwise", keys: "right" },
    Command { id: :flip, label: "Flip the wedge", keys: "f" },
    Command { id: :set_free, label: "Set the wedge free", keys: "s" },
    Command { id: :toss, label: "Toss the wedge", keys: "t" },
    Command { id: :put_down, label: "Put it down", keys: "escape" },
    Command { id: :undo, label: "Undo", keys: "mod+z" },
    Command { id: :redo, label: "Redo", keys: "mod+shift+z" },
  ]
}

pub fn run(shortcut: Shortcut) {
  match shortcut {
    :take_food(food) => hand.pick_up(:food(food))
    :next_wedge => take_next_wedge()
    :next_body => choose_next_body()
    :aim(steps) => hand.nudge_aim(steps)
    :flip => hand.flip()
    :set_free => host.set_free()
    :toss => host.toss()
    :put_down => hand.put_down()
    :undo => rewind.undo()
    :redo => rewind.redo()
  }

  focus.move_to_give()
}

fn take_next_wedge() {
  if stage.pool.tray.is_empty() { return }
  slot = if hand.held is some(:wedge(wedge)) { wedge.slot + 1 } else { 0 }
  hand.pick_up(:wedge(Wedge { slot: slot % stage.pool.tray.size }))
}

fn choose_next_body() {
  rank = if chosen.body is :relative(elder) { elder + 1 } else { 0 }
  host.choose(if stage.pool.has(:relative(rank)) { :relative(rank) } else { :guest })
}
