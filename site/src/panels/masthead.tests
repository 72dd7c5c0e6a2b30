import test_tabs { wait }
import ../playing { open_bridge, read_text }

with test_tabs

test "leaving a bridge in mid-game takes a second answer, and no time passes meanwhile" {
  tab = open_bridge()
  tab.click("Start")
  wait(3s)
  tab.click("New bridge")
  wait(30s)
  tab.click("Stay")
  expect read_text(tab, "#clock") == "07:00" and read_text(tab, "#bridge-name").ends_with("1892")

  tab.click("New bridge")
  tab.click("Leave")
  seed = tab.address().cut('=').1 else panic("the address names no bridge")
  expect seed != "1892" and read_text(tab, "#bridge-name").ends_with("No. {seed}")
  expect read_text(tab, "#clock") == "06:00"
}
