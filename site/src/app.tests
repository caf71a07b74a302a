// The page as a whole. Its other tests are in page/, which has a file for each subject.
import test_tabs { wait }
import ./page/playing { quiet_1, start_running }

test "no run of clicks and keys breaks the page" with test_tabs {
  set_time_limit(180s)
  tab = start_running(quiet_1)
  wait(12s)
  tab.run_random_steps(30)
}
