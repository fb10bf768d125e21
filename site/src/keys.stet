// The keyboard's shortcuts.
import widgets/shortcuts { Command, Listener }
import ./session
import ./theater

pub type Shortcut = previous_piece | next_piece | introduce | put_back | next_line | skip | undo

pub const commands: List<Command<Shortcut>> = [
  Command { id: :previous_piece, label: "Previous piece in the drawer", keys: "left" },
  Command { id: :next_piece, label: "Next piece in the drawer", keys: "right" },
  Command { id: :introduce, label: "Introduce it", keys: "i" },
  Command { id: :put_back, label: "Put it back", keys: "escape" },
  Command { id: :next_line, label: "Next line of an episode", keys: "n" },
  Command { id: :skip, label: "Skip the episode", keys: "s" },
  Command { id: :undo, label: "Undo", keys: "mod+z" },
]

var listener = Listener()

pub fn press(event: KeyEvent) {
  shortcut = @listener.press(event, commands) else return
  match shortcut {
    :previous_piece => browse(-1)
    :next_piece => browse(1)
    :introduce => session.introduce_selected()
    :put_back => session.select(none)
    :next_line => theater.next_beat()
    :skip => theater.skip()
    :undo => if not event.repeat { session.undo() }
  }
}

fn browse(step: Int) {
  spares = session.shelves.spares_in_order()
  current = spares.find_where(id => session.selected == id) else if step > 0 { -1 } else { 0 }
  session.select(spares[(current + step).floor_mod(spares.size)])
}
