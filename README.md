# Who Had Which Bunk

A logic puzzle on a sleeper train. The attendant has lost the berth list, and you redraw it from what the passengers remember: “I boarded just as the violinist left.” The grid has a row for each bunk and a column for each leg. Get it right, and the night plays back in a rocking cutaway carriage.

It's a web page of HTML and SVG, written in Stet. Stet's pages are experimental, and this one has been tried only in Chromium.

    stet run --watch       # serves the page, and needs Node 22.15 or later
    stet test --scripts    # the scripts and some tests need Chromium
    stet prove
    stet release           # writes the site to site/dist

## Playing

- Pick a passenger and drag along a row, or tap their first leg and then their last. Drag a bar's ends to resize it, and its middle to move it. The pencil marks where someone without a bar might have been. The **?** button lists the keys.
- A press is a click until it has gone 8 px from where it went down. From then on it's a drag, even if it comes back. That goes for mouse and finger, bars and empty cells, ink and pencil.
- The grid stays where it is on the screen while you press it, so scrolling can't move it until you let go, or drop the stroke with Escape or a tool's key. If the press picks someone with shorter notes, the grid doesn't jump afterward either, so the page may keep some empty room at its foot until you scroll up.
- Whatever Tab or Shift+Tab reaches is scrolled into view, clear of the grid.
- In a high-contrast theme each bar has an outline, on the page and in the film. The picked passenger's is heavier, and in the theme's highlight color.
- A remark is ticked or crossed once the people in it are drawn, or everyone if it's a count. A cross may come sooner, but someone who isn't drawn is supposed to be anywhere, even in a bunk that's full, since earlier crosses would do your thinking. **Exact meanings** spells each one out.
- **Hint** quotes the remarks that give you one more bar, or that show why one of yours is wrong. It can then talk you through them, and then draw or erase the bar.
- Before its quotes, a hint names the bars of yours that it builds on, in the order of the passengers' cards. That gives away that they're right, which is fair once you've asked for help. It names no bar without which the same steps would reach the same conclusions and advice.
- A hint closes when you move or erase a bar that it names, or follow its advice. Moving a bar that it calls wrong counts as following it. Changing any other bar leaves it open.
- If a hint closes while it holds the focus, that goes back to where it was when you last asked from outside the card. If that place is gone or disabled, or nothing had the focus, it goes to the grid. A focus that's outside the card stays there.
- From 360 px up, each sight's name is whole, centered over its leg and clear of its neighbors. Where the legs are narrow, every other name goes above its picture.
- **Solution** plays the film early. A crossing that's solved with no hint, no nudge and no early film earns a star.
- In any window of at least 360 px each way, the film opens with its whole picture, its caption, Pause and Close in view. Its grid may need scrolling to, and Replay scrolls back up. In a small window, messages are out of sight while the film is open, since they'd cover it.
- There are four trains, with 4 to 10 passengers. Each has 9,999 numbered crossings, which are invented in the browser, so the largest can take a second or so to open. A crossing's address gives a friend the same puzzle, and your grids are saved in the browser. **Departures** lists every crossing that you've begun or solved.
- If the saved logbook is damaged, every entry that can be read is kept, and only a crossing whose entry can't be read starts afresh. A readable entry loses just the bars, marks and strikes that its grid can't hold. If damage leaves two entries naming one crossing, nothing says which is its own, so the one that got further stays, or else the first. That keeps a star, but may keep the wrong grid.
- When progress is lost, one sentence says so until you dismiss it, and doesn't come back after the next save. Damage that leaves a sound logbook, such as one changed digit, can't be noticed. The owner accepts these limits, and wants no checksums. Damage only to the record of the last crossing opened loses no progress, so nothing is said, and an address with no crossing opens Milk Train No. 1.
- **Undo** takes back up to the last 1,000 changes, and goes no further than when you opened the crossing, or when another tab last changed its grid. **Clear the grid** doesn't ask first, since Undo brings the grid back.

### Notes

- The picked passenger's **notes** have three lists: bunks, stations to board at, and stations to leave at. Press a choice to strike it out or restore it, or its **only** to keep just that one in its list, even if it was struck out. A heading of the bunks strikes out its whole compartment or height, and never restores it. Each is a button, and one Undo if it changes anything.
- Nothing is struck out automatically. Notes never refuse a bar, change a tick or a cross, or cost a star.
- The notes allow each stay that has a remaining bunk, a remaining boarding station and a later remaining leaving station. The passenger's card sums up the lists that have strikes, or says that no stay is left.
- Beside the notes, or under them where there's no room, are all the remarks that the passenger makes or is named in.
- Like pencil marks, notes are put away while their passenger has a bar, and come back when it's erased. **Erase** takes the bar, or if there's none, the marks and the notes together. Notes are cleared, saved, shared between tabs and protected from damage as marks are, and make a crossing count as started. A logbook from before there were notes opens whole, with no warning.
- The picked passenger's card has **Show notes**, which scrolls the notes into view, clear of the grid, and takes the focus there. If the window is too low for both, it shows the top of the notes. On a small phone the notes may need scrolling, and a brief message may cover some of them.

### Draw from notes

**Draw from notes** (D) draws everyone who has no bar and whose notes allow just one stay, whoever is picked. It takes the notes as they are, right or wrong, and costs no star. A brief message names only those drawn, in the order of the cards.

- The new bars are like any others, and one Undo takes back the whole press. The picked passenger and the pencil stay as they were.
- **Someone whose one stay has a bar in its way isn't drawn.** No bunk holds two people, and no bar may be moved. Their notes say that a bar is in the way. Where two people's stays clash with each other, the earlier card is drawn.
- The button is disabled, and D does nothing, when a press would draw nobody.
- If a press disables the control that held the focus, the focus goes to the grid. That's the button itself, or with D, a choice in notes that are now put away.

### Nudges

**Nudge** (G) gives one step where Hint gives the whole chain, and costs the star too. Only one card shows at a time. It ignores notes that are put away, picks the passenger concerned, and gives the first of these that applies. Ties go by the order of the cards, and then of the three lists. Hint reads no notes.

1. A bar is wrong. It gives Hint's card.
2. A true choice is struck out. It names the passenger and the list, but not the choice, and offers to restore the whole list.
3. Someone's notes allow just one stay. It shows those notes, and offers to draw the bar. As with a hint, that removes any bar that you've since drawn in its way.
4. It takes the first of Hint's steps that rules out a stay which the notes still allow. It names the bars and the notes that the step's conclusion leans on, and none that it could do without. It quotes the step's remark, the rule of the bunks, or both. **Talk me through it**, or asking again, adds Hint's conclusion. **Note that** then strikes out just what those words rule out, so it leaves alone a list that they don't mention.

- As with a hint, a card could do without something if the same step would reach the same conclusion without it. So a step that applies a count to someone else names the speaker's bar or notes, even in the rare case where trying every place for the speaker would do instead.
- Where the passenger's own notes and someone else's bar or notes would each be enough, the card names the other person's.
- The second kind of card closes when its list changes or is put away.
- The third and fourth close when their advice has been followed or their passenger is drawn, when a named bar changes, and when named notes are put away or regain a choice, even one that was struck out after the card opened. Other changes leave them open. The focus goes back as it does after a hint.
- A step counts as followed once all that it rules out is struck out, or once the notes allow some stay and none that it rules out. So after keeping only Brume for boarding, you needn't strike out leaving there.

## The rules that it keeps

1. Each passenger keeps one bunk for one unbroken run of legs.
2. No bunk holds two people at once, though it may change hands at a station.
3. Every printed remark is true of the hidden journey.
4. Together the remarks settle all the bars.
5. A nudge never strikes out a true choice or draws a false bar, and what its card shows is enough for all that it strikes out.
6. From any bars and notes, following nudges alone solves the crossing.
7. Each bar that's drawn from notes is the one stay which that passenger's notes allow, and no bar that's already on the grid is moved or erased.
8. Drawing from notes gives nothing away: whom it draws, and what it says, never depend on the hidden journey.
9. One Undo takes back a whole press of Draw from notes.
10. A click or tap on a bar never moves or resizes it, wherever the page is scrolled to.
11. The grid never hides the control that Tab or Shift+Tab has just reached.
12. The film always starts with its carriage in view.

The brief leaves the remarks open, so these are decided here. “Above” and “below” mean the very next bunk, on at least one shared leg. “Through the wall” means the same height in the next compartment. Counts are exact. Bunks may stand empty.

### Proved

The proofs cover the game's rules, and not its English, its buttons or what the screen shows. They take as given what makes each kind of remark true, which is only tested. Sentences marked † also rest on a check at run time, below.

**Puzzles and the grid** (puzzle.stet, board.stet, gesture.stet and sheet.stet, in rules/)

- Every puzzle keeps rules 1 to 4. In particular, no journey but the hidden one fits its remarks. †
- Your own bars always keep rules 1 and 2. A bar is refused only if it's off the train or someone is in the way, and drawing it changes nobody else's.
- A press on any cell of a bar starts by taking hold of that passenger's bar just as it is. Finding the cell under the pointer, and telling a click from a drag, are only tested.
- A grid counts as solved exactly when everyone is drawn and every remark is true of the bars.
- A tick or a cross is right however you draw the remaining bars. Any remark but a count gets one once the people in it are drawn.
- The pencil and Erase never change another passenger's marks, or marks that are put away.
- The pencil changes no bar. It should change no notes either, but that isn't proved.
- Erasing a bar changes nobody else's. That the Erase button takes just the picked passenger's bar is only tested.

**Notes** (rules/sheet.stet)

- Notes allow exactly the stays on the train that have no choice struck out.
- Striking out, restoring and keeping only one choice change just the choices concerned, and no bar or mark. That each button acts on the right choices is only tested.
- Neither those nor Erase ever change another passenger's notes, or notes that are put away.
- Draw from notes keeps rule 7, changes no mark or note, and lists just those whom it drew, in order.
- It draws everyone who has no bar and just one stay left, unless a bar is in the way. That may be an old bar, or the new bar of an earlier card.
- If your bars are true and you've struck out no true choice, it draws no false bar.

**Hints** (rules/hint.stet)

- A hint only advises drawing a true bar or erasing a false one, and none of its steps rules out anyone's true stay.
- It names only true bars that you've drawn. That its card closes when you move or erase one of them is only tested.
- The bars that it names, and the quotes that it first shows, are enough for all its steps and its advice. †
- Each step follows from those bars, the steps before it and its own remark. It uses rule 2 only if it says so.
- Following a hint draws or erases the advised bar. It removes nobody else's unless that's in the way, and never a true one, whatever you've drawn since.

**Nudges** (rules/nudge.stet)

- Following a nudge never strikes out a true choice, draws a false bar or removes a true one, whatever you've written since.
- A nudge names only your own bars, and notes that aren't put away. What it names and quotes is enough for all that it strikes out, or the bar that it draws. † For a wrong bar it gives Hint's card instead, and that this is the very same card is only tested.
- Until the grid is solved there's always a nudge. † Following it at once erases a false bar, draws a true one, restores a true choice, or strikes out a new choice and restores none.
- Rule 6 has no proof of its own. It follows from those, since a grid can get better only so many times.

**The logbook** (logbook.stet and recovery.stet, in story/)

- It gives back the bars, marks and notes that were recorded in it, and recording one crossing changes no other.
- A solved crossing stays solved whatever you draw next, and help counts against it only if it came before the first solve.
- Departures lists every crossing with a bar, a mark, a strike or a solve.
- An entry that has been read from a saved logbook is dropped only for another that names the same crossing and got at least as far. That goes only by whether it was started, solved with help or solved unaided, so a grid with one bar can displace one that was nearly finished.
- Saving the logbook in the browser, reading it back, noting help when it's given, and awarding the star are only tested.

### Checked at run time

The searches for a puzzle, a hint and a nudge aren't proved. Their answers are checked on every call, and it's the checks that are proved. If one failed, you'd get an error, and not something false.

- Each invented puzzle is checked to have true remarks that settle it.
- A hint is checked to have been found unless the grid is solved, and its steps to reach its advice.
- A nudge of the fourth kind is checked to have found a step, and that step to follow from your bars and notes.

### Only tested

- What makes each kind of remark true (rules/remark.stet), on which those proofs rest, and that its English says the same. story/reader.tests is a separate model that judges a sentence from the grid's labels alone. It reads every kind of quote and exact meaning on random journeys on each train, and the cards of real pages.
- That a hint's conclusions, as worded, rule out just what its steps do, and that a step quotes a remark only if that rules something out. The same reader follows them through whole games.
- That a hint needs every bar that it names. It's proved to keep none that its own check could spare, but only a test shows that the check isn't too strict: through whole games, it takes the steps again without each named bar.
- That the hint card prints the named bars and what the hint cites, in its first list and at each step, through a game on each train.
- That a nudge comes in the right order, takes the first step that's news, strikes out just what its words rule out, and keeps your other strikes. Also that a summary of notes says just what they allow.
- That a nudge needs all that it names. It's proved to keep nothing that its own check could spare. Through whole games, a slow model in story/reasons.tests reads the card's words and tries the step without each bar or set of notes, except the speaker's when a count is applied to someone else.
- That a nudge's card prints what it names and quotes, and when it closes.
- Rules 8 and 9. Whom to draw is worked out from the sheet alone, which doesn't hold the hidden journey, but no claim covers the message or Undo. When the button is disabled, and when notes say that a bar is in the way, are only tested too.
- Rules 10 to 12, in Chromium, in windows from a phone's to a wide screen's. Also that a shaky press does what a still one does, and that the grid stays still while it's pressed. Page tests have no scrollbar, so test/holding.mjs tries that on the built page.
- That bars have outlines in a high-contrast theme, dark or light. test/contrast.mjs reads them from the screen.
- That Show notes stops clear of the grid, that the largest train's three lists then fit a window of 360 by 800, and that both it and Draw from notes are at least 32 px each way.
- That a logbook from before there were notes opens whole.
- That the generator always comes up with a puzzle. Small puzzles are also compared with a search of every journey.
- That a link keeps its meaning. The bunks, stations, sights, cast and remarks are pinned for 50 crossings of each train.
- That damage to one saved entry costs no other crossing anything, unless it comes to name that crossing, and that a loss is reported (story/recovery.stet). The tests damage an entry at every place, and cut the logbook short at every length.
- That the search for a hint or a nudge always finds one. Nudges are followed to the end from random bars and notes.
- That a count gets its tick or cross, at the latest when the grid is full.
- That the carriage rocks, and is still when the film is paused, at a station or with reduced motion. Page tests hold CSS animations still, so test/rocking.mjs watches the built page in Chromium.
- Everything else on the screen: gestures, keys, the focus, undo in one tab or two, saving, addresses, that pencil marks fit their cells, that from 360 px up each choice in the notes is at least 32 px each way with no sideways scrolling, that the sights' names are clear of each other, and who is in which bunk in the film.

## The code

It's all in site/src, with each file's tests and styles beside it.

| Where | What |
|-|-|
| rules/ | Stays, remarks, deduction, the generator, the board, notes, hints, nudges and gestures |
| story/ | Names and wording, the four trains, the saved logbook and the film's script |
| game.stet, pen.stet, hinting.stet, focus.stet, scrolling.stet | The page's state |
| app.stet, views/ | The page |
| art/ | The SVG people, carriage and scenery |

A link or a saved grid names its puzzle only by train and number. So a change to the generator, or to the hints by which it grades puzzles, changes what they refer to. The tests in story/crossing.tests watch for that. Rewording a remark is safe for links, but story/reader.tests has to learn the new sentence.

Of Stet's parts, the page uses the look, icons, dialog, toasts, tooltips, shortcuts and extra/undo. It leaves out extra/data_table, since the grid is a surface on which bars span columns, and has no records to sort or filter. It leaves out extra/sortable, which reorders rows, where these bars are resized and placed freely. It leaves out widgets/list_keys, since the notes are plain buttons, two to a choice, and Tab reaches them all.
