import test_tabs { css }
import ../playing { SilentSpeaker, open_with_bleeps, start_monday, wait_for_morning, wait_for_word }
import ../sound/speaker { Speaker }

with test_tabs, Speaker = SilentSpeaker {}

test "on the first night, the secrets and their giveaways are circled" {
  set_time_limit(120s)
  tab = start_monday()
  wait_for_word(tab, "postbag")
  expect tab.texts(css(".circled")) == ["wheelbarrow", "Tilly", "postbag"]
}

test "on later nights they're circled only for a player who asks" {
  asks = each(false, true)
  tab = open_with_bleeps([[]])
  tab.click("Carry on with Tuesday")
  if asks { tab.click("Circle the dangerous words for me") }
  tab.click("Go on air")
  wait_for_word(tab, "lighthouse")
  expect tab.count(css(".circled")) == if asks { 1 } else { 0 }
}

test "asking for circles outlasts a reload and a new week" {
  set_time_limit(120s)
  tab = open_with_bleeps([[]])
  tab.click("Carry on with Tuesday")
  tab.click("Circle the dangerous words for me")
  tab.reload()
  tab.set_frame_rate(5)
  for step in ["Start a new week", "Start over", "Go on air"] { tab.click(step) }
  wait_for_morning(tab)

  tab.click("On to Tuesday")
  expect tab.is_checked("Circle the dangerous words for me")
  tab.click("Go on air")
  wait_for_word(tab, "lighthouse")
  expect tab.texts(css(".delayed .circled")) == ["lighthouse"]
}

test "Monday's briefing warns of ruin" {
  tab = open_with_bleeps([])
  tab.click("Start your shift")
  expect tab.has_text(css("ol"), "Anyone with 6 or more standing when a show ends is ruined")
}
