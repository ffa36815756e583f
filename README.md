# Who Had Which Bunk

A logic puzzle on a sleeper train. The attendant has lost the berth list, and you redraw it from what the passengers remember: “I boarded just as the violinist left.” The grid has a row for each bunk and a column for each leg. Get it right, and the night plays back in a rocking cutaway carriage.

It's a web page of HTML and SVG, written in Stet. Stet's pages are experimental, and this one has been tried only in Chromium.

    stet run --watch    # serves the page, and needs Node 22.15 or later
    stet test           # some tests need Chromium
    stet prove
    stet release        # writes the site to site/dist

## Playing

- Pick a passenger and drag along a row, or tap their first leg and then their last. Drag a bar's ends to resize it, and its middle to move it. The pencil marks where someone might have been. The **?** button lists the keys.
- A remark is ticked or crossed once your bars decide it. **Exact meanings** spells each one out.
- **Hint** quotes the remarks that give you one more bar, or that show why one of yours is wrong. It can then talk you through them, and then draw or erase the bar.
- **Solution** plays the film early. A crossing that's solved with no hint and no early film earns a star.
- There are four trains, with 4 to 10 passengers. Each has 9,999 numbered crossings, which are invented in the browser, so the largest can take a second or so to open. A crossing's address gives a friend the same puzzle, and your grids are saved in the browser.

## The rules that it keeps

1. Each passenger keeps one bunk for one unbroken run of legs.
2. No bunk holds two people at once, though it may change hands at a station.
3. Every printed remark is true of the hidden journey.
4. Together the remarks settle all the bars.

The brief leaves the remarks open, so these are decided here. “Above” and “below” mean the very next bunk, on at least one shared leg. “Through the wall” means the same height in the next compartment. Counts are exact. Bunks may stand empty.

### Proved

- Every puzzle keeps all four rules. In particular, no journey but the hidden one fits its remarks (rules/puzzle.stet). The generator isn't trusted: each puzzle is checked as it's made, and it's that check that's proved.
- Your own bars always keep rules 1 and 2. A bar is refused only if it's off the train or someone is in the way, and drawing it changes nobody else's (rules/board.stet).
- A grid counts as solved exactly when everyone is drawn and every remark is true of the bars.
- A tick or a cross is right however you draw the remaining bars.
- A hint only advises drawing a true bar or erasing a false one, and none of its steps rules out anyone's true stay. Following it removes nobody else's bar unless that's in the way (rules/hint.stet).

### Only tested

- What makes each kind of remark true (rules/remark.stet), on which all those proofs rest, and that the English of the remarks and hints says the same.
- That the generator always comes up with a puzzle, and the same one for the same ticket. Small puzzles are also compared with a search of every journey.
- That there's always a hint until you've won, and that the remarks that it quotes are enough for its conclusions.
- That ticks and crosses do appear, at the latest when the grid is full.
- Everything on the screen: gestures, keys, undo, saving, addresses, the carriage and the film.

## The code

It's all in site/src, with each file's tests and styles beside it.

| Where | What |
|-|-|
| rules/ | Stays, remarks, deduction, the generator, the board, hints and gestures |
| story/ | Names and wording, the four trains, the saved logbook and the film's script |
| game.stet, pen.stet, hinting.stet | The page's state |
| app.stet, views/ | The page |
| art/ | The SVG people, carriage and scenery |

A link or a saved grid names its puzzle only by train and number. So a change to the generator, or to the hints by which it grades puzzles, changes what they refer to. A test in story/crossing.tests watches for that.

Of Stet's parts, the page uses the look, icons, dialog, tooltips, shortcuts and extra/undo. It leaves out extra/data_table, since the grid is a surface on which bars span columns, and has no records to sort or filter. It leaves out extra/sortable, which reorders rows, where these bars are resized and placed freely.
