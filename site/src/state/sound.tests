import test_tabs { wait }
import ../helpers { clock, dig, go_to_minute, open_game, winning_path }

test "the sound is off at first, and the day plays through both geysers with it on" with test_tabs {
  tab = open_game()
  expect tab.attribute("Sound", "aria-pressed") == "false"
  tab.click("Sound")
  dig(tab, winning_path)
  go_to_minute(tab, 130)
  tab.click("Play")
  wait(1s)
  expect tab.attribute("Sound", "aria-pressed") == "true" and clock(tab) == "8:34"
}
