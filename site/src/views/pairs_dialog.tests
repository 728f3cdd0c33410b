import test_tabs { BrowserTab, css, open_tab, role }
import ./helpers { add_rows, give_team, keep, on_card, open_four, pairs_listed, try_to_keep }

with test_tabs

fn remove_student(tab: BrowserTab, name: Str) {
  tab.click(name)
  tab.click("Remove from class")
}

test "a chain can't be kept apart until it's cut, and a newcomer inherits no pair" {
  tab = open_four()
  keep(tab, "Ann", "Bo", "together")
  keep(tab, "Bo", "Cy", "together")
  try_to_keep(tab, "Ann", "Cy", "apart")
  expect tab.texts(css("dialog [role=alert]")) == [
    "That would keep Ann and Cy both apart and together, in a group of Ann, Bo and Cy. Remove a pair first.",
  ]
  tab.click("Close")
  expect pairs_listed(tab) == ["Ann and Bo Together", "Bo and Cy Together"]
  remove_student(tab, "Bo")
  keep(tab, "Ann", "Cy", "apart")
  keep(tab, "Cy", "Di", "apart")
  remove_student(tab, "Di")
  add_rows(tab, ["Name,Free hours", "Ed,Thu 2-4"])
  give_team(tab, "Ed", "Team 2")
  expect on_card(tab, 2, ".verdict") == ["Ready"] and pairs_listed(tab) == ["Ann and Cy Apart"]
}

test "pairs are marked, outlast a reload, a new name and a paste, and are removed in one step" {
  tab = open_four()
  expect pairs_listed(tab).is_empty() and tab.count(css(".paired")) == 0
  keep(tab, "Ann", "Bo", "together")
  keep(tab, "Cy", "Ann", "apart")
  tab.reload()
  tab.click("Cy")
  tab.type("Name", "Cyrus")
  tab.click("Save")
  add_rows(tab, ["Name,Free hours", "Ann,Mon 1-5"])
  expect tab.texts(css(".paired"))
    == ["Together with Bo", "Apart from Cyrus", "Together with Ann", "Apart from Ann"]
  expect tab.texts(css(".paired.apart")) == ["Apart from Cyrus", "Apart from Ann"]
  tab.click("Pairs")
  tab.click("Remove the pair Ann and Bo")
  tab.click("Close")
  expect pairs_listed(tab) == ["Cyrus and Ann Apart"]
  tab.click("Undo")
  expect pairs_listed(tab) == ["Ann and Bo Together", "Cyrus and Ann Apart"]
}

test "namesakes can be told apart, and kept apart" {
  tab = open_tab("/")
  add_rows(tab, ["Name,Email", "Al,a@x.edu", "Al,b@x.edu"])
  keep(tab, "Al (a@x.edu)", "Al (b@x.edu)", "apart")
  expect pairs_listed(tab) == ["Al (a@x.edu) and Al (b@x.edu) Apart"]
}

test "two tabs keep each other's pairs, and can't contradict them" {
  set_time_limit(120s)
  (first, second) = (open_four(), open_tab("/"))
  keep(first, "Ann", "Bo", "apart")
  keep(second, "Cy", "Di", "apart")
  try_to_keep(second, "Bo", "Ann", "together")
  expect second.has_text(role(:alert), "That would keep Ann and Bo both apart and together.")
  expect pairs_listed(first) == ["Ann and Bo Apart", "Cy and Di Apart"]
}

test "a refusal goes once she has removed the pair that was in the way" {
  tab = open_four()
  keep(tab, "Ann", "Bo", "together")
  try_to_keep(tab, "Ann", "Bo", "apart")
  expect tab.count(css("dialog [role=alert]")) == 1
  tab.click("Remove the pair Ann and Bo")
  expect tab.count(css("dialog [role=alert]")) == 0
  tab.click("Keep apart")
  expect tab.texts(css("dialog .list li")) == ["Ann and Bo Apart"]
}
