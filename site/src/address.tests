// Which bridge an address opens, and how the address comes to name it.
import test_tabs { open_tab, wait }
import ./playing { open_bridge, play_until, read_text, send_riveters }

with test_tabs

test "an address that names no bridge opens the first one" {
  tab = open_tab(each("/", "/?bridge=0", "/?bridge=10000", "/?bridge=x"))
  expect read_text(tab, "#bridge-name") == "Portbrine Firth · Cantilever · No. 1892"
}

test "each bridge keeps its own game, and the plain address opens the latest" {
  play_until(open_bridge(seed: 5), "08:00")
  play_until(open_bridge(seed: 6), "09:00")
  expect read_text(open_tab("/"), "#clock") == "09:00"
  expect read_text(open_bridge(seed: 5), "#clock") == "08:00"
}

test "a game that was begun at the plain address is still there after a reload" {
  tab = open_tab("/")
  send_riveters(tab)
  send_riveters(open_bridge(seed: 7))
  tab.reload()
  expect read_text(tab, "#bridge-name").ends_with("No. 1892")
}

test "however a game is opened and played, the address comes to name its bridge" {
  tab = open_tab(each("/", "/?bridge=0", "/?bridge=x", "/?bridge=3"))
  tab.set_frame_rate(4)
  for key in ["f", each("w", "p")] { tab.press(key) }
  wait(3s)
  number = read_text(tab, "#bridge-name").cut_last(' ').1 else panic("the bridge has no number")
  expect tab.address() == "/?bridge={number}"
}
