// What a player who has no mouse can find out.
import test_tabs { css, role, wait }
import ./helpers { new_game }

with test_tabs

test "Tab goes on from the workbench to the stockroom, and shows what a device is called" {
  tab = new_game()
  tab.press_in("Ask the hen", "tab")
  wait(1s)
  expect tab.texts(role(:tooltip)) == [
    "Bellows. A marble drops on the bellows, which wheeze. Makes a puff, and sends it ahead or up.",
  ]
}
