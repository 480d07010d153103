// README.md's two examples, step by step.
import test_tabs { css, open_tab }
import ./player { enter, final_verdict, listed, move_count, news, open_link }

with test_tabs

test "The Mill Race is finished as README.md shows" {
  set_time_limit(120s)
  tab = open_tab("/")
  expect tab.texts(css("h2")) == ["1. The Mill Race"]
  tab.click("arch AB")
  expect tab.count(css(".arch")) == 1 and tab.count(css(".keystone.hanging")) == 0
  for target in ["arch AB", "arch BC"] { tab.click(target) }
  expect tab.texts(css(".gauge"))[1] == "B 6/7"
  for target in ["arch BC", "the yard"] { tab.click(target) }
  expect tab.texts(css(".gauge"))[1] == "B 0/10"
  expect news(tab) == "The bridge stands!" and move_count(tab) == "3 moves"
  expect tab.count(css(".news .earned")) == 3
}

test "Brook is drawn and shared as README.md shows" {
  set_time_limit(120s)
  brook = "plan=12-r1-12-r1-2&frames=1&stones=4&name=Brook"
  tab = open_tab("/")
  for target in ["Bridges", "New design"] { tab.click(target) }
  tab.type("Name", "Brook")
  tab.click("Add a bay to tier 1")
  expect final_verdict(tab) == "par 3"
  enter(tab, "Weight of pier C", 2)
  expect final_verdict(tab) == "can't be finished"
  tab.click("Add a stone")
  expect final_verdict(tab) == "par 4"
  tab.click("Copy link")
  expect tab.copied()?.cut('?').1 == brook
  expect listed(open_link(brook, browser: "friend")) == "Brook, par 4"
  tab.click("Play")
  expect listed(tab) == "Brook, par 4"
  tab.click("Edit")
  expect tab.address() == "/?office"
}
