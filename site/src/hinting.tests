import test_tabs { css, open_tab }
import ./playing { card, cell, click_each, draw, no_star, picked, whereabouts }

with test_tabs

test "a hint quotes its remarks, then reasons from them, then draws" {
  tab = open_tab("/")
  tab.click("Hint")
  expect tab.is_visible("You can work out the magician.")
  expect tab.texts(css(".cited")) == [
    "Magician: “I only just caught the train at Brume.”",
    "Magician: “There was a brass 2 on my door.”",
    "Magician: “I rode three legs, and felt every mile.”",
    "Magician: “All told, I had two different people directly overhead.”",
  ]
  expect tab.count(css(".selected .quoted")) == 4 and tab.count(css(".passenger .quoted")) == 4
  expect tab.count(css(".conclusion")) == 0

  tab.click("Talk me through it")
  expect tab.texts(css(".conclusion")) == [
    "So the magician boarded at Brume and left at Cray, Dunlo or Ember.",
    "So the magician was in compartment 2.",
    "So the magician left at Ember.",
    "So the magician was in lower 2.",
  ]

  tab.click("Draw that bar")
  expect whereabouts(tab) == ["Magician: lower 2, Brume to Ember"]
  expect tab.count(css(".cited")) == 0
}

test "a hint quotes the remark that a wrong bar goes against" {
  tab = open_tab("/")
  draw(tab, "Violinist", 1, 0, 2)
  tab.click("Hint")
  expect tab.is_visible("Your bar for the violinist can’t be right.")
  expect tab.texts(css(".cited")) == ["Violinist: “I rode two legs, and felt every mile.”"]
  tab.click("Hint")
  expect tab.texts(css(".conclusion")) == ["Your bar doesn’t fit that."]
  tab.click("Erase that bar")
  expect whereabouts(tab) == []
}

test "a hint clears away a bar that has since been drawn in its way" {
  tab = open_tab("/")
  tab.click("Hint")
  draw(tab, "Nurse", 3, 0, 1)
  tab.click("Talk me through it")
  tab.click("Draw that bar")
  expect whereabouts(tab) == ["Magician: lower 2, Brume to Ember"]
}

test "a hint about a wrong bar stays until the player changes that bar" {
  tab = open_tab("/")
  draw(tab, "Violinist", 0, 0, 2)
  tab.click("Hint")
  draw(tab, "Nurse", 2, 0, 1)
  expect tab.is_visible("Your bar for the violinist can’t be right.")
  draw(tab, "Violinist", 1, 0, 1)
  expect tab.count(css(".guidance")) == 0
}

test "a hint goes when the bar that it builds on does" {
  tab = open_tab("/")
  draw(tab, "Magician", 3, 1, 3)
  tab.click("Hint")
  expect tab.is_visible("You can work out the violinist.")
  tab.click("Clear the grid")
  expect tab.count(css(".guidance")) == 0
}

test "a hint outlasts a true bar that it doesn't build on, but not one that it does" {
  tab = open_tab("/")
  draw(tab, "Magician", 3, 1, 3)
  draw(tab, "Nurse", 2, 0, 1)
  draw(tab, "Violinist", 1, 0, 1)
  for button in ["Hint", "Nurse", "Erase the nurse"] { tab.click(button) }
  expect tab.is_visible("You can work out the detective.")
  tab.click("Violinist")
  if each(true, false) {
    tab.click("Erase the violinist")
  } else {
    tab.press_in(cell(0, 0), "enter")
  }

  expect tab.count(css(".guidance")) == 0
}

test "a hint doesn't follow the player to another crossing" {
  tab = open_tab("/")
  tab.press("h")
  expect tab.count(css(".guidance")) == 1
  tab.click("Milk Train No. 1")
  tab.click("Milk Train No. 2, not started")
  expect tab.count(css(".guidance")) == 0
}

test "hints alone finish the largest train, on the rows that the cards name" {
  set_time_limit(180s)
  tab = open_tab("/?train=grand&no=1")
  for _ in 0..10 {
    for button in ["Hint", "Talk me through it", "Draw that bar"] { tab.click(button) }
  }

  expect tab.is_visible(no_star)
  expect tab.count(css(".passenger .remark.kept")) == 27
    and tab.count(css(".passenger .remark")) == 27
  expect whereabouts(tab)[1..3]
    == ["Beekeeper: middle 2, Dunlo to Holt", "Chef: upper 3, Ansk to Dunlo"]
  expect tab.name_of(cell(4, 3)) == "middle 2, Dunlo to Ember: the beekeeper"
}

test "a hint's remarks are highlighted on the cards and beside the notes, whoever is picked" {
  tab = open_tab("/")
  draw(tab, "Magician", 3, 1, 3)
  tab.click("Hint")
  expect picked(tab) == ["Violinist"]
  on_the_cards = [1, 2, 3, 4].map(at => tab.count(css(".passenger:nth-of-type({at}) .quoted")))
  expect on_the_cards == [2, 0, 0, 2]
  speakers = tab.texts(css(".notes .remark b")).map(name => name.trim())
  expect speakers == ["Detective:", "Nurse:", "Violinist:", "Violinist:"]
  expect tab.texts(css(".notes .remark:not(.quoted) b")).map(name => name.trim()) == ["Nurse:"]

  tab.click("Nurse")
  expect card(tab)[0] == "You can work out the violinist."
  expect tab.count(css(".passenger .quoted")) == 4
  expect tab.count(css(".notes .remark")) == 1 and tab.count(css(".notes .remark.quoted")) == 0
}

test "a hint starts over once it's closed, and Hint explains the one that Nudge gave" {
  tab = open_tab("/")
  click_each(tab, ["Hint", "Talk me through it", "Close the hint", "Hint"])
  expect tab.count(css(".cited")) == 4 and tab.count(css(".conclusion")) == 0

  tab.click("Close the hint")
  draw(tab, "Violinist", 1, 0, 2)
  tab.click("Nudge")
  said = card(tab)
  expect said[0] == "Your bar for the violinist can’t be right."
  expect tab.is_visible("Talk me through it")
  tab.click("Hint")
  expect card(tab) == said + ["Your bar doesn’t fit that."] and tab.is_visible("Erase that bar")
}
