import test_tabs
import ./views/steps { read, start }

with test_tabs

test "nothing that's clicked or typed makes the page panic" {
  set_time_limit(120s)
  marks_first = each(0, 5, 99)
  tab = start()
  _ = read(tab, at_most: marks_first)
  expect tab.run_random_steps(150) succeeds
}
