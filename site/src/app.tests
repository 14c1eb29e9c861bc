import test_tabs
import ./test_kit/steps { open_page }

with test_tabs

test "random use never breaks the page" {
  set_time_limit(120s)
  open_page().run_random_steps(150)
}
