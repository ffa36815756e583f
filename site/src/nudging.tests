import test_tabs { BrowserTab, css, open_tab }
import ./measuring { berth_list_box, lies_below, lies_within, window_box }
import ./playing { card, cell, click_each, draw, no_star, solve, struck, whereabouts }

with test_tabs

const three_legs = "Magician: “I rode three legs, and felt every mile.”"

// Asks for a step and follows it. Returns what the card said under its heading.
fn take_step(tab: BrowserTab) -> List<Text> {
  tab.click("Nudge")
  cited = card(tab)
  tab.click("Talk me through it")
  said = card(tab)
  expect said[..said.size - 1] == cited
  tab.click("Note that")
  expect card(tab) == []
  said[1..]
}

test "five nudges work out the magician, a remark at a time" {
  tab = open_tab("/")
  expect take_step(tab) == [
    "Magician: “I only just caught the train at Brume.”",
    "So the magician boarded at Brume and left at Cray, Dunlo or Ember.",
  ]
  boardings = "boarded at Ansk, boarded at Cray, boarded at Dunlo"
  expect struck(tab).join(", ") == "{boardings}, left at Brume"

  expect take_step(tab)
    == ["Magician: “There was a brass 2 on my door.”", "So the magician was in compartment 2."]
  expect struck(tab).join(", ") == "upper 1, lower 1, {boardings}, left at Brume"

  expect take_step(tab) == [
    "Your notes on the magician: was in compartment 2, boarded at Brume and left at Cray, Dunlo or Ember.",
    three_legs,
    "So the magician left at Ember.",
  ]
  stations = "{boardings}, left at Brume, left at Cray, left at Dunlo"
  expect struck(tab).join(", ") == "upper 1, lower 1, {stations}"

  expect take_step(tab) == [
    "Your notes on the magician: was in compartment 2, boarded at Brume and left at Ember.",
    "Magician: “All told, I had two different people directly overhead.”",
    "So the magician was in lower 2.",
  ]
  expect struck(tab).join(", ") == "upper 1, upper 2, lower 1, {stations}"

  click_each(tab, ["Nudge", "Draw that bar"])
  expect whereabouts(tab) == ["Magician: lower 2, Brume to Ember"] and card(tab) == []
}

fn ask_about_three_legs() -> BrowserTab {
  tab = open_tab("/")
  click_each(tab, ["Magician", "Strike out compartment 1", "Keep only boarding at Brume", "Nudge"])
  expect card(tab) == [
    "You can note more about the magician.",
    "Your notes on the magician: was in compartment 2 and boarded at Brume.",
    three_legs,
  ]
  tab
}

test "a nudge skips what the notes say, and goes when they say less, but a hint reads no notes" {
  tab = ask_about_three_legs()
  expect tab.texts(css(".notes .quoted p")) == [three_legs]
    and tab.count(css(".passenger .quoted")) == 1
  click_each(tab, ["Nurse", "Strike out upper 1", "Magician", "Strike out leaving at Cray"])
  expect card(tab).has(three_legs)
  tab.click("Strike out boarding at Ansk")
  expect card(tab) == []
  click_each(tab, ["Hint", "Talk me through it"])
  expect tab.count(css(".conclusion")) == 4
}

test "a step closes once it's followed by hand, its notes regain a choice, or its passenger is drawn" {
  tab = ask_about_three_legs()
  click_each(
    tab,
    each(
      ["Magician", "Keep only leaving at Ember"],
      ["Strike out leaving at Cray", "Strike out leaving at Dunlo"],
      ["Strike out leaving at Cray", "Undo"],
      ["Magician", "Erase the magician"],
    ),
  )
  expect card(tab) == []
  tab.click("Nudge")
  draw(tab, "Magician", 0, 0, 0)
  expect card(tab) == []
}

test "a step outlasts other people's bars and notes, and a slip that leaves no stay" {
  tab = ask_about_three_legs()
  click_each(tab, ["Nurse", "Strike out upper 1", "Strike out upper 1"])
  draw(tab, "Nurse", 0, 0, 1)
  click_each(tab, ["Magician", "Strike out compartment 2", "Talk me through it", "Note that"])
  expect card(tab) == [] and struck(tab)[7..] == ["left at Brume", "left at Cray", "left at Dunlo"]
}

test "a wrong bar comes first, and then each list that has a true choice struck out" {
  tab = open_tab("/")
  click_each(tab, ["Nurse", "Strike out upper 2"])
  click_each(tab, ["Magician", "Strike out leaving at Cray", "Strike out leaving at Ember"])
  draw(tab, "Violinist", 1, 0, 2)
  tab.click("Nudge")
  expect card(tab)[0] == "Your bar for the violinist can’t be right."
  click_each(tab, ["Talk me through it", "Erase that bar", "Nudge"])
  expect card(tab) == [
    "Too much is ruled out about where the magician left.",
    "One of the choices that you’ve struck out there is true.",
  ]

  // A change to another list leaves the card open, and is kept.
  click_each(tab, ["Strike out upper 1", "Restore that list"])
  expect struck(tab) == ["upper 1"] and card(tab) == []
  tab.click("Nudge")
  expect card(tab)[0] == "Too much is ruled out about the nurse’s bunk."
  if each(true, false) { tab.click("Strike out lower 1") } else { draw(tab, "Nurse", 0, 0, 1) }
  expect card(tab) == []
}

fn draw_magician_over_a_wrong_note() -> BrowserTab {
  tab = open_tab("/")
  click_each(tab, ["Magician", "Strike out lower 2"])
  draw(tab, "Magician", 3, 1, 3)
  tab
}

test "a nudge ignores notes that are put away, and names only what its step leans on" {
  tab = draw_magician_over_a_wrong_note()
  expect take_step(tab)[..3] == [
    "Your bar for the magician: lower 2, Brume to Ember.",
    "Detective: “I rode two legs, and felt every mile.”",
    "No bunk holds two people at once.",
  ]
  expect struck(tab) == ["lower 2", "boarded at Dunlo", "left at Brume"]
  expect take_step(tab) == [
    "Your notes on the detective: wasn’t in lower 2, boarded at Ansk, Brume or Cray and left at Cray, Dunlo or Ember.",
    "Detective: “I boarded just as the violinist left.”",
    "So the violinist boarded at Ansk or Brume and left at Brume or Cray.",
  ]
  click_each(tab, ["Magician", "Erase the magician"])
  expect struck(tab) == ["lower 2"]
  tab.click("Erase the magician")
  expect struck(tab) == []
}

test "a step closes when a named bar changes, or named notes are put away" {
  tab = draw_magician_over_a_wrong_note()
  click_each(tab, ["Nudge", "Magician", "Erase the magician"])
  expect card(tab) == []
  click_each(tab, ["Undo", "Nudge", "Talk me through it", "Note that", "Nudge"])
  click_each(tab, ["Magician", "Erase the magician"])
  expect card(tab)[0] == "You can note more about the violinist."
  draw(tab, "Detective", 2, 2, 3)
  expect card(tab) == []
}

fn ask_about_settled_detective() -> BrowserTab {
  tab = open_tab("/")
  click_each(tab, [
    "Keep only upper 2",
    "Keep only boarding at Cray",
    "Strike out leaving at Dunlo",
  ])
  click_each(tab, ["Nurse", "Nudge"])
  tab
}

test "notes that allow just one stay are offered as a bar" {
  tab = ask_about_settled_detective()
  expect card(tab) == [
    "Your notes leave one stay for the detective.",
    "Your notes on the detective: was in upper 2, boarded at Cray and left at Brume, Cray or Ember.",
    "That leaves upper 2, Cray to Ember.",
  ]
  click_each(tab, ["Close the nudge", "Strike out leaving at Ember"])
  expect tab.texts(css(".selected .noted")) == ["Notes: no stay is left."]
  click_each(tab, ["Undo", "Nudge", "Strike out leaving at Dunlo"])
  expect card(tab) == []
}

test "a nudge's bar clears away one that has since been drawn in its way, in one Undo" {
  tab = ask_about_settled_detective()
  draw(tab, "Nurse", 2, 1, 2)
  tab.click("Draw that bar")
  expect whereabouts(tab) == ["Detective: upper 2, Cray to Ember"]
  tab.click("Undo")
  expect whereabouts(tab) == ["Nurse: upper 2, Brume to Dunlo"]
}

test "asking for a nudge costs the star" {
  tab = open_tab("/")
  click_each(tab, ["Nudge", "Close the nudge"])
  solve(tab)
  expect tab.is_visible(no_star) and tab.is_disabled("Nudge")
}

test "G asks and then explains, one card shows at a time, and the focus goes back" {
  tab = open_tab("/")
  place = each(cell(2, 3), "Nudge", "Keep only upper 1")
  tab.press_in(place, "g")
  tab.press("h")
  expect tab.texts(css(".guidance h2")) == ["You can work out the magician."]
  tab.press("g")
  expect card(tab).size == 2 and tab.is_focused(css(".guidance"))
  tab.press("g")
  tab.press_in(each("Note that", "Close the nudge"), "enter")
  expect card(tab) == [] and tab.is_focused(place)
}

test "a nudge closes when another tab restores a choice that it leans on, or the crossing changes" {
  tab = ask_about_three_legs()
  other = open_tab("/")
  click_each(other, ["Strike out upper 1", "Magician"])
  expect card(tab).has(three_legs)
  other.click("Strike out upper 1")
  expect card(tab) == [] and tab.is_focused("Nudge")
  click_each(tab, ["Nudge", "Milk Train No. 1", "Milk Train No. 2, not started"])
  expect card(tab) == []
}

test "on the largest train a nudge, the grid and the lists are in view, and the eleventh draws" {
  set_time_limit(180s)
  tab = open_tab("/?train=grand&no=37")
  tab.resize(1280, 800)
  for _ in 0..2 { _ = take_step(tab) }
  click_each(tab, ["Nudge", "Talk me through it"])
  expect card(tab)[1..] == [
    "Your notes on the detective: was in compartment 3.",
    "Detective: “I could hear the astronomer through the wall, level with my ear, counting comets.”",
    "So the astronomer was in compartment 2.",
  ]
  expect tab.is_visible("Notes on the astronomer")
  for part in ["h1", ".guidance", ".berth-list", ".notes .lists"] {
    expect lies_within(tab.bounding_box(css(part)), window_box(1280, 800))
  }

  tab.resize(360, 740)
  tab.click("Nudge")
  shown = tab.bounding_box(css(".guidance"))
  expect lies_below(shown, berth_list_box(tab)) and lies_within(shown, window_box(360, 740))
  expect not tab.overflows_horizontally(css("html"))
    and not tab.overflows_horizontally(css(".toolbar"))

  for _ in 3..=10 {
    for key in ["g", "g"] { tab.press(key) }
    tab.click("Note that")
  }

  click_each(tab, ["Nudge", "Draw that bar"])
  expect whereabouts(tab) == ["Judge: middle 2, Arden to Dovra"]
}
