import test_tabs { BrowserTab, css }
import ../pages { cover_on, open_with }
import ../rules/fixtures { team }

with test_tabs

test "a swap moves the chosen nights, and those that are given in return" {
  tab = open_with(team(), "/?night=2027-02-27")
  tab.click("Swap")
  tab.type("Covered by", "Ben")
  tab.type("Which nights", "Sat, Feb 27 to Sun, Feb 28")
  tab.type("In return, Cy covers", "Wed, Mar 3 to Thu, Mar 4")
  tab.click("Save the swap")
  expect cover_on(tab, "2027-02-26") == "Ben on call"
  expect cover_on(tab, "2027-02-28") == "Ben covering for Cy"
  expect cover_on(tab, "2027-03-01") == "Ana on call"
  expect cover_on(tab, "2027-03-04") == "Cy covering for Ben"
}

test "choosing another person drops the nights that the first would have given" {
  tab = open_with(team())
  tab.click("Swap")
  tab.type("In return, Cy covers", "Mon, Mar 1")
  tab.type("Covered by", "Ben")
  tab.click("Save the swap")
  expect cover_on(tab, "2027-02-28") == "Ben covering for Cy"
  expect cover_on(tab, "2027-03-01") == "Ana on call"
}

test "someone from outside the rota can cover, and the night can be given back" {
  tab = open_with(team())
  tab.click("Swap")
  tab.type("Covered by", "Someone else…")
  tab.type("Their name", " cy")
  expect tab.is_disabled("Save the swap")
  tab.type("Their name", "Dee")
  tab.click("Save the swap")
  expect cover_on(tab, "2027-02-28") == "Dee covering for Cy"

  tab.click("Swap")
  tab.click("Save the swap")
  expect cover_on(tab, "2027-02-28") == "Cy on call"
}

test "a night from before the rota can be given to someone, and then logged" {
  tab = open_with(team(), "/?night=2027-02-10")
  tab.click("Choose who covers")
  tab.click("Save the swap")
  expect cover_on(tab, "2027-02-10") == "Ana on call" and tab.is_visible("Log it")
}

test "only the giver's own nights are offered, and only the taker's in return" {
  tab = open_with(team(), "/?night=2027-02-27")
  tab.click("Swap")
  expect tab.count(css("dialog label:nth-of-type(2) option")) == 2
  tab.type("Which nights", "Sat, Feb 27 to Sun, Feb 28")
  expect tab.texts(css("dialog label:nth-of-type(3) option"))[..3]
    == ["Nothing", "Wed, Feb 17 to Thu, Feb 18", "Tue, Feb 23 to Wed, Feb 24"]
}
