// The page as a whole.
import test_tabs
import ./player { open_game }

with test_tabs

test "random clicks and keys don't break the page" {
  set_time_limit(120s)
  open_game().run_random_steps(40)
}
