import test_tabs { BrowserTab, css, open_tab, role, wait }
import ./playing {
  cell, click_each, draw, no_star, picked, settle, settle_everyone, star, struck, whereabouts,
}
import ./pointing { Device, along }
import ./story/crossing { Crossing, Ticket }

with test_tabs

const button = "Draw from notes"
const true_detective = "Detective: upper 2, Cray to Ember"
const true_magician = "Magician: lower 2, Brume to Ember"

// Each toast ends with the × that dismisses it.
fn messages(tab: BrowserTab) -> List<Text> {
  tab.texts(css(".toast")).map(text => text.replace(" ×", ""))
}

// This and the next leave stations to leave at that are too early to be used.
fn note_magician(tab: BrowserTab) {
  click_each(tab, ["Magician", "Keep only lower 2", "Keep only boarding at Brume"])
  click_each(tab, ["Strike out leaving at Cray", "Strike out leaving at Dunlo"])
}

fn note_detective(tab: BrowserTab) {
  click_each(tab, ["Detective", "Keep only upper 2", "Keep only boarding at Cray"])
  tab.click("Strike out leaving at Dunlo")
}

test "the button waits for notes that allow one stay, draws it, and hands the focus to the grid" {
  tab = open_tab("/")
  tab.press("d")
  expect tab.is_disabled(button) and tab.is_disabled("Undo") and messages(tab) == []
  click_each(tab, ["Magician", "Keep only lower 2", "Keep only boarding at Brume"])
  tab.click("Strike out leaving at Cray")
  expect tab.is_disabled(button)
  tab.click("Strike out leaving at Dunlo")
  tab.press_in(button, each("enter", "space", "d"))
  expect whereabouts(tab) == [true_magician]
  expect messages(tab) == ["Drew the magician from your notes."]
  expect tab.is_disabled(button) and tab.is_focused(cell(0, 0))
  wait(10s)
  expect messages(tab) == []
}

test "D draws everyone who's settled, whoever is picked, as one Undo that's saved" {
  tab = open_tab("/")
  note_magician(tab)
  note_detective(tab)
  click_each(tab, ["Nurse", "Keep only upper 2", "Pencil"])
  tab.press("d")
  expect whereabouts(tab) == [true_detective, true_magician]
  expect messages(tab) == ["Drew the detective and the magician from your notes."]
  expect picked(tab) == ["Nurse"]
  pencil = role(:button, "Pencil")
  expect tab.attribute(pencil, "aria-pressed") == "true" and tab.is_focused(pencil)
  expect tab.count(css(".noted")) == 1

  tab.click("Undo")
  expect whereabouts(tab) == [] and tab.count(css(".noted")) == 3
  tab.click("Detective")
  expect struck(tab).size == 7
  tab.click("Redo")
  tab.reload()
  expect whereabouts(tab) == [true_detective, true_magician]
}

test "wrong notes are drawn and crossed, and notes that allow no stay are passed over" {
  tab = open_tab("/")
  click_each(tab, ["Violinist", "Keep only lower 1", "Keep only boarding at Dunlo"])
  settle(tab, "Nurse", "upper 1", "Cray", "Brume")
  tab.click(button)
  expect whereabouts(tab) == ["Violinist: lower 1, Dunlo to Ember"]
  expect tab.texts(css(".broken .quote")).has("“I rode two legs, and felt every mile.”")
  expect messages(tab) == ["Drew the violinist from your notes."]
}

test "notes that are put away aren't drawn until their bar is erased" {
  tab = open_tab("/")
  note_magician(tab)
  draw(tab, "Magician", 0, 0, 0)
  tab.press("d")
  expect tab.is_disabled(button) and whereabouts(tab) == ["Magician: upper 1, Ansk to Brume"]
  click_each(tab, ["Erase the magician", button])
  expect whereabouts(tab) == [true_magician]
}

test "one press can solve the crossing, play the film and earn the star" {
  tab = open_tab("/")
  tab.set_frame_rate(2)
  settle(tab, "Violinist", "lower 1", "Ansk", "Cray")
  settle(tab, "Nurse", "upper 2", "Ansk", "Cray")
  settle(tab, "Magician", "lower 2", "Brume", "Ember")
  settle(tab, "Detective", "upper 2", "Cray", "Ember")
  tab.click(button)
  expect messages(tab)
    == ["Drew the detective, the magician, the nurse and the violinist from your notes."]
  expect tab.is_visible(star)
  wait(1s)
  expect tab.is_visible("Solved! Here’s how the night went")
  tab.click("Close")
  expect tab.is_focused(cell(0, 0))
}

test "one press draws all ten on the largest train, and one Undo takes them back" {
  set_time_limit(180s)
  played = Crossing(Ticket { service: :grand, number: 37 })
  tab = open_tab("/?train=grand&no=37")
  settle_everyone(tab, played)
  tab.press("d")
  expect tab.is_visible(star)
  expect messages(tab) == [
    "Drew the astronomer, the chef, the detective, the florist, the judge, the librarian, the magician, the pilot, the sailor and the violinist from your notes.",
  ]
  tab.press("ctrl+z")
  expect whereabouts(tab) == [] and tab.count(css(".noted")) == 10
}

test "a hint or a nudge closes as it would for a bar drawn by hand, and still costs the star" {
  tab = open_tab("/")
  note_detective(tab)
  tab.click("Hint")
  tab.press("d")
  expect whereabouts(tab) == [true_detective] and tab.is_focused(css(".guidance"))
  expect tab.texts(css(".guidance h2")) == ["You can work out the magician."]

  click_each(tab, ["Undo", "Nudge"])
  expect tab.texts(css(".guidance h2")) == ["Your notes leave one stay for the detective."]
  tab.press("d")
  expect whereabouts(tab) == [true_detective] and tab.count(css(".guidance")) == 0
  expect tab.is_focused("Nudge")

  draw(tab, "Violinist", 1, 0, 1)
  draw(tab, "Nurse", 2, 0, 1)
  note_magician(tab)
  tab.click(button)
  expect tab.is_visible(no_star)
}

test "a bar in the way is left alone, and the notes say why their passenger isn't drawn" {
  tab = open_tab("/")
  note_magician(tab)
  expect tab.texts(css(".notes header small")) == ["Strike out what can’t be."]
  draw(tab, "Nurse", 3, 0, 1)
  tab.click("Magician")
  expect tab.is_disabled(button) and tab.is_visible("Another bar is in the way.")
  note_detective(tab)
  tab.click(button)
  expect whereabouts(tab) == [true_detective, "Nurse: lower 2, Ansk to Cray"]
  expect messages(tab) == ["Drew the detective from your notes."]
}

test "of two stays that clash, the earlier card's is drawn, whichever is true" {
  // The hidden journeys differ, and nothing that the press does shows it.
  tab = open_tab("/?train=local&no={each(1, 2, 3)}")
  (people, stops) = (tab.texts(css(".passenger strong")), tab.texts(css(".stations li")))
  settle(tab, people[1], "lower 2", stops[1], stops[4])
  settle(tab, people[0], "lower 2", stops[0], stops[2])
  click_each(tab, [people[1], button])
  expect whereabouts(tab) == ["{people[0]}: lower 2, {stops[0]} to {stops[2]}"]
  expect messages(tab) == ["Drew the {people[0].lower_ascii()} from your notes."]
  expect tab.is_disabled(button) and tab.is_visible("Another bar is in the way.")
}

test "a focus in notes that D puts away goes to the grid" {
  tab = open_tab("/")
  note_magician(tab)
  tab.press_in("Strike out leaving at Dunlo", "d")
  expect whereabouts(tab) == [true_magician] and tab.is_focused(cell(0, 0))
}

test "D drops a drag that's under way, as other tools do, but only if there's someone to draw" {
  tab = open_tab("/")
  is_settled = each(true, false)
  if is_settled { note_magician(tab) }
  tab.click("Nurse")
  Device.mouse.go_down(tab, along(tab, 3, 1.5))
  tab.press("d")
  Device.mouse.come_up(tab)
  expect whereabouts(tab)
    == [if is_settled { true_magician } else { "Nurse: lower 2, Brume to Cray" }]
}

test "notes from one tab can be drawn in another, and only once" {
  (first, second) = (open_tab("/"), open_tab("/"))
  note_magician(first)
  second.press("d")
  first.press("d")
  expect whereabouts(first) == [true_magician] and whereabouts(second) == [true_magician]
  expect messages(first) == [] and messages(second) == ["Drew the magician from your notes."]
}
