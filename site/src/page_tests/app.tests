import ../rules/samples { hasty_letters, winning_letters }
import ./helpers { new_game, play }

with test_tabs

test "no amount of random clicking makes the page panic" {
  set_time_limit(5m)
  tab = new_game()
  play(tab, each("", hasty_letters, winning_letters[..20]))
  tab.run_random_steps(60)
}
