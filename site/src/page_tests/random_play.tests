// The page never panics, whatever is pressed.
import test_tabs { open_tab }
import ../rules/samples { hasty_letters, winning_letters }
import ./helpers { clock_at, new_game, play }

with test_tabs

test "no amount of random clicking makes the page panic" {
  set_time_limit(5m)
  tab = new_game()
  play(tab, each("", hasty_letters, winning_letters[..20]))
  tab.run_random_steps(60)
}

test "no amount of random clicking and typing in the hotel makes the page panic"
    with Clock = clock_at("2027-01-09T12:00:00Z") {
  set_time_limit(5m)
  tab = open_tab(each("/?room=999", "/?machine=hotel1-a"))
  tab.set_frame_rate(10)
  tab.run_random_steps(40)
}
