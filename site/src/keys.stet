// The keyboard's shortcuts.
import widgets/shortcuts { Command }
import ./clock
import ./rules/crews { Order }
import ./session
import ./viewing { Lens }

pub type Action = toggle_pause | next_lens | find_urgent | toggle_listed | send(Order)

pub const commands: List<Command<Action>> = [
  Command { id: :toggle_pause, label: "Start or pause", keys: "p" },
  Command { id: :next_lens, label: "Change the view", keys: "v" },
  Command { id: :find_urgent, label: "Find the hardest-worked rust", keys: "f" },
  Command { id: :toggle_listed, label: "Add to list, or remove from it", keys: "l" },
  Command { id: :send(:all_coats), label: "Whole job", keys: "w" },
  Command { id: :send(:touch_up), label: "Touch up", keys: "t" },
  Command { id: :send(:scrape), label: "Scrape", keys: "1" },
  Command { id: :send(:prime), label: "Prime", keys: "2" },
  Command { id: :send(:paint), label: "Paint", keys: "3" },
  Command { id: :send(:replace), label: "Replace", keys: "r" },
]

var listener = shortcuts.Listener()

pub fn press(key: KeyEvent) {
  chosen = @listener.press(key, commands) else return
  if key.repeat { return }

  match chosen {
    :toggle_pause => clock.toggle_pause()
    :next_lens => viewing.set_lens(Lens.all[(Int(viewing.lens) + 1) % Lens.all.size])
    :find_urgent => viewing.select_urgent()
    :toggle_listed => if viewing.selected is some(at) { session.toggle_listed(at) }
    :send(order) => if viewing.selected is some(at) { session.make_move(at, :send(order)) }
  }
}
