import test_tabs { becomes_true }
import ./helpers { open_last_evening }

test "sound is off at first, and a whole birth plays through with it on" with test_tabs {
  set_time_limit(120s)
  tab = open_last_evening()
  expect tab.attribute("Sound", "aria-pressed") == "false"
  tab.click("Sound")
  expect tab.attribute("Sound", "aria-pressed") == "true"
  tab.click("Call the cow")
  expect becomes_true(15s, () => tab.is_visible("Thaw Audla’s young"))
}
