import test_tabs
import ./playing { open_first_cupboard }

test "a reload keeps Spoilers and Fast, and turns Sound off" with test_tabs {
  tab = open_first_cupboard()
  switches = ["Spoilers", "Fast", "Sound"]
  for label in switches { tab.click(label) }
  expect switches.map(label => tab.is_checked(label)) == [false, true, true]
  tab.reload()
  expect switches.map(label => tab.is_checked(label)) == [false, true, false]
  expect tab.stored(:local, "settings") == `{"shows_spoilers":false,"is_brisk":true}`
}
