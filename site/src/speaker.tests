import test_tabs { open_tab, role, wait }

test "the real synthesizer starts, and takes notes that come while it's loading" with test_tabs {
  tab = open_tab("/")
  for key in ["1", "4", "6"] { tab.press(key) }
  wait(1s)
  tab.press("7")
  wait(1s)
  expect tab.count(role(:alert)) == 0
}
