// What a hint relies on is proved in rules/hint.stet. These check that the card prints just that.
import random
import test_tabs { BrowserTab, css, open_tab }
import ../playing { card, draw, no_star, open_game }
import ../rules/samples { scribbled_board }
import ../rules/nudge
import ../rules/sheet { Sheet }
import ../story/crossing { Crossing, Service, Ticket }
import ../story/wording

with test_tabs

const bunk_rule = "No bunk holds two people at once."

test "a hint that needs the rule of the bunks lists it, and each step quotes its own remark" {
  tab = open_tab("/")
  draw(tab, "Magician", 3, 1, 3)
  tab.click("Hint")
  remarks: List<Text> = [
    "Detective: “I rode two legs, and felt every mile.”",
    "Detective: “I boarded just as the violinist left.”",
    "Violinist: “I rode two legs, and felt every mile.”",
    "Violinist: “I could hear the magician through the wall, level with my ear, shushing a rabbit.”",
  ]
  expect tab.texts(css(".cited")) == remarks + [Text(bunk_rule)]
  tab.click("Talk me through it")
  expect tab.texts(css(".cited")) == remarks
  expect tab.texts(css(".conclusion"))[2..] == [
    "So, given who’s in the way, the violinist wasn’t in lower 2, boarded at Ansk and left at Cray.",
    "So the violinist was in lower 1.",
  ]
}

test "a step that needs only the rule of the bunks quotes that, and no remark" {
  tab = open_tab("/?train=mail&no=6")
  for button in ["Hint", "Talk me through it", "Draw that bar", "Hint", "Talk me through it"] {
    tab.click(button)
  }

  expect tab.texts(css(".guidance ol li:last-child p"))
    == [bunk_rule, "So, given who’s in the way, the beekeeper boarded at Ansk and left at Belva."]
}

const magicians_bar = "Your bar for the magician: lower 2, Brume to Ember."

test "a hint about a wrong bar names the true one that it leans on, and no other" {
  tab = open_tab("/")
  draw(tab, "Magician", 3, 1, 3)
  draw(tab, "Nurse", 2, 0, 1)
  draw(tab, "Violinist", 0, 0, 1)
  tab.click("Hint")
  expect card(tab) == [
    "Your bar for the violinist can’t be right.",
    magicians_bar,
    "Violinist: “I could hear the magician through the wall, level with my ear, shushing a rabbit.”",
  ]
}

test "bars are named in the order of the cards, before and after the explanation" {
  tab = open_tab("/")
  draw(tab, "Violinist", 1, 0, 1)
  draw(tab, "Nurse", 2, 0, 1)
  draw(tab, "Magician", 3, 1, 3)
  for button in ["Hint", "Talk me through it"] {
    tab.click(button)
    expect tab.texts(css(".guidance h2, .given p")) == [
      "You can work out the detective.",
      magicians_bar,
      "Your bar for the violinist: lower 1, Ansk to Cray.",
    ]
  }
}

test "a hint that leans on no bar names none, and outlasts them" {
  tab = open_tab("/")
  draw(tab, "Magician", 3, 1, 3)
  draw(tab, "Violinist", 1, 0, 2)
  for button in ["Hint", "Magician", "Erase the magician"] {
    tab.click(button)
    expect tab.texts(css(".guidance p")) == ["Violinist: “I rode two legs, and felt every mile.”"]
    expect tab.count(css(".given")) == 0
  }
}

fn named_bars(played: Crossing, offered: Hint) -> List<Text> {
  var lines = List<Text>()
  for passenger, character in played.cast {
    stay = offered.given.bars[passenger] else continue
    lines.push("Your bar for the {character.name}: {names.stay(played, stay)}.")
  }

  lines
}

fn citation(played: Crossing, index: Size?) -> Text {
  remark = played.puzzle.remarks[index else return bunk_rule]
  "{played.cast[remark.speaker].title}: {wording.quote(played, remark)}"
}

fn check_first_list(tab: BrowserTab, played: Crossing, offered: Hint) {
  who = played.cast[offered.goal.passenger].name
  heading = match offered.goal.advice {
    :draw(_) => "You can work out the {who}."
    :erase(_) => "Your bar for the {who} can’t be right."
  }

  var listed = offered.remarks().map(index => citation(played, index))
  if offered.needs_free_bunk() { listed.push(bunk_rule) }
  expect tab.texts(css(".guidance h2")) == [heading]
  expect tab.texts(css(".guidance li p")) == named_bars(played, offered) + listed
  expect tab.texts(css(".passenger .quoted .quote"))
    == offered.remarks().sorted().map(index => wording.quote(played, played.puzzle.remarks[index]))
}

fn check_steps(tab: BrowserTab, played: Crossing, offered: Hint) {
  var lines = named_bars(played, offered)
  for finding in offered.findings {
    lines.extend([citation(played, finding.step.remark), reasons.conclusion(played, finding)])
  }

  if offered.objection is some(last) {
    lines.extend([citation(played, last.remark), "Your bar doesn’t fit that."])
  }

  expect tab.texts(css(".guidance li p")) == lines
}

test "every hint of a whole game quotes what each of its steps relies on" {
  set_time_limit(180s)
  var seen = List<Hint>()
  for service in Service.all {
    played = Crossing(Ticket { service, number: 2 })
    var rng = random.new(6)
    var board = scribbled_board(played.puzzle, edit rng)
    tab = open_game(played, board)
    for _ in 0..2 * board.bars.size {
      offered = hint.next_hint(played.puzzle, board) else break
      tab.click("Hint")
      check_first_list(tab, played, offered)
      tab.click("Talk me through it")
      check_steps(tab, played, offered)
      tab.click(if offered.goal.advice is :draw(_) { "Draw that bar" } else { "Erase that bar" })
      offered.follow(edit board)
      seen.push(offered)
    }

    expect tab.is_visible(no_star)
    tab.close()
  }

  // Between them, the games have to show each kind of hint.
  expect seen.any(offered => offered.given.drawn_count() > 1)
  expect seen.any(offered => not offered.needs_free_bunk())
  expect seen.any(offered => offered.findings.any(finding => finding.step.remark is none))
  expect seen.any(
    offered => offered.findings.any(
      finding => finding.needs_free_bunk and finding.step.remark is not none
    )
  )
  expect seen.any(offered => offered.objection is some(last) and last.remark is none)
  expect seen.any(offered => offered.objection?.remark is not none and offered.remarks().size > 1)
}

fn nudges_lines(played: Crossing, offered: Nudge, finding: Finding) -> List<Text> {
  var lines = List<Text>()
  for passenger, character in played.cast {
    match offered.given[passenger] {
      :unnamed => {}
      :bar(stay) => lines.push("Your bar for the {character.name}: {names.stay(played, stay)}.")
      :notes(left) => {
        words = reasons.summary(played, left) else panic("blank notes were named")
        lines.push("Your notes on the {character.name}: {words}.")
      }
    }
  }

  if finding.step.remark is some(index) { lines.push(citation(played, index)) }
  if finding.needs_free_bunk or finding.step.remark is none { lines.push(bunk_rule) }
  lines + [reasons.conclusion(played, finding)]
}

test "every nudge of a whole game names and quotes what its step relies on" {
  set_time_limit(180s)
  played = Crossing(Ticket { service: :mail, number: 6 })
  var paper = Sheet(played.train()), seen = List<Finding>()
  tab = open_game(played, paper.board)
  while nudge.next_nudge(played.puzzle, paper) is some(:nudge(offered)) {
    tab.click("Nudge")
    if offered.advice is :note(finding) {
      tab.click("Talk me through it")
      expect tab.texts(css(".guidance li p")) == nudges_lines(played, offered, finding)
      seen.push(finding)
    }

    tab.click(if offered.advice is :note(_) { "Note that" } else { "Draw that bar" })
    Guidance.nudge(offered).follow(edit paper)
  }

  expect tab.is_visible(no_star)
  expect seen.any(finding => finding.step.remark is none)
}
