# Who Had Which Bunk

This is a logic puzzle on a sleeper train. The attendant has lost the berth list, and you draw it again from what the passengers remember. The grid has a row for each bunk, and a column for each leg, which is the stretch between two stations. You draw each passenger's stay on it as a bar. Once they're all right, the night plays back as a film of a rocking cutaway carriage.

It's a web page of HTML and SVG, written in Stet. Stet's pages are experimental, and this one has been tried only in Chromium.

## Starting it

Run this in the project's folder, and open the address that it prints. It needs Node 22.15 or later.

    stet run --watch

## An example

A first visit opens the puzzle called Milk Train No. 1, which is always at `?train=local&no=1`. Its stations are Ansk, Brume, Cray, Dunlo and Ember, and each of its two compartments has an upper and a lower bunk. The magician's card has four remarks, which are enough to place the magician.

1. “I only just caught the train at Brume.” So the bar starts at Brume.
2. “I rode three legs, and felt every mile.” So it ends at Ember.
3. “There was a brass 2 on my door.” So the bunk is upper 2 or lower 2.
4. “All told, I had two different people directly overhead.” Nobody is above an upper bunk, so it's lower 2.

Press the magician's card. Then drag along the bottom row, from its second cell to its last.

              Ansk     Brume    Cray     Dunlo    Ember
    upper 1   |        |        |        |        |
    lower 1   |        |        |        |        |
    upper 2   |        |        |        |        |
    lower 2   |        [======== Magician ========]

The card now says “lower 2, Brume to Ember”, and three of its remarks are ticked. The one about the people overhead is a count, so it waits until everyone is drawn. Try the violinist next, or press **Hint**.

## The rules that always hold

The first four are the rules of the puzzle, and the rest are the page's promises. Notes are where you strike out what a passenger's stay can't be, and a nudge is one step of help with them. [The finer rules](#the-finer-rules) explain both.

1. Each passenger keeps one bunk for one unbroken run of legs.
2. No bunk holds two people at once, though it may change hands at a station.
3. Every printed remark is true of the hidden journey.
4. Together the remarks settle all the bars.
5. A nudge never strikes out a true choice or draws a false bar, and what its card shows is enough for all that it strikes out.
6. From any bars and notes, following nudges alone solves the crossing.
7. Each bar that's drawn from notes is the one stay which that passenger's notes allow, and no bar that's already on the grid is moved or erased.
8. Drawing from notes gives nothing away: whom it draws, and what it says, never depend on the hidden journey.
9. One Undo takes back a whole press of Draw from notes.
10. A click or tap on a bar never moves or resizes it, wherever the page is scrolled to. A press is a click until it has gone 8 px from where it went down, and from then on it's a drag, even if it comes back. That goes for mouse and finger, bars and empty cells, ink and pencil.
11. Whatever Tab or Shift+Tab reaches is scrolled into view, and the grid never hides it.
12. The film always starts with its carriage in view. In any window of at least 360 px each way, its whole picture, its caption, Pause and Close are in view too.

In a remark, “above” and “below” mean the very next bunk, on at least one shared leg. “Through the wall” means the same height in the next compartment. Counts are exact, and bunks may stand empty.

## What is proved, checked and tested

### Proved

The proofs cover the game's rules, and not its English, its buttons or what the screen shows. They take as given what makes each kind of remark true, which is only tested. A sentence that's marked † also rests on a check at run time.

**Puzzles and the grid**

- Every puzzle keeps rules 1 to 4. In particular, no journey but the hidden one fits its remarks. †
- Your own bars always keep rules 1 and 2. A bar is refused only if it's off the train or someone is in the way, and drawing it changes nobody else's.
- A press on any cell of a bar starts by taking hold of that passenger's bar just as it is. Finding the cell under the pointer, and telling a click from a drag, are only tested.
- A grid counts as solved exactly when everyone is drawn and every remark is true of the bars.
- A tick or a cross is right however you draw the remaining bars. Any remark but a count gets one once the people in it are drawn.
- The pencil and Erase never change another passenger's marks, or marks that are put away.
- The pencil changes no bar. That it changes no notes is only tested.
- Erasing a bar changes nobody else's. That the Erase button takes just the picked passenger's bar is only tested.

**Notes**

- Notes allow exactly the stays on the train that have no choice struck out.
- Striking out, restoring and keeping only one choice change just the choices concerned, and no bar or mark. That each button acts on the right choices is only tested.
- Neither those nor Erase ever change another passenger's notes, or notes that are put away.
- Draw from notes keeps rule 7, changes no mark or note, and lists just those whom it drew, in order.
- It draws everyone who has no bar and just one stay left, unless a bar is in the way. That may be an old bar, or the new bar of an earlier card.
- If your bars are true and you've struck out no true choice, it draws no false bar.

**Hints**

- A hint only advises drawing a true bar or erasing a false one, and none of its steps rules out anyone's true stay.
- It names only true bars that you've drawn. That its card closes when you move or erase one of them is only tested.
- The bars that it names, and the quotes that it first shows, are enough for all its steps and its advice. †
- Each step follows from those bars, the steps before it and its own remark. It uses rule 2 only if it says so.
- Following a hint draws or erases the advised bar. It removes nobody else's unless that's in the way, and never a true one, whatever you've drawn since.

**Nudges**

- Following a nudge never strikes out a true choice, draws a false bar or removes a true one, whatever you've written since.
- A nudge names only your own bars, and notes that aren't put away. What it names and quotes is enough for all that it strikes out, or the bar that it draws. † For a wrong bar it gives Hint's card instead, and that this is the very same card is only tested.
- Until the grid is solved there's always a nudge. † Following it at once erases a false bar, draws a true one, restores a true choice, or strikes out a new choice and restores none.
- Rule 6 has no proof of its own. It follows from those, since a grid can get better only so many times.

**The logbook, which holds your saved games**

- It gives back the bars, marks and notes that were recorded in it, and recording one crossing changes no other.
- A solved crossing stays solved whatever you draw next, and help counts against it only if it came before the first solve.
- Departures lists every crossing with a bar, a mark, a strike or a solve.
- An entry that has been read from a saved logbook is dropped only for another that names the same crossing and got at least as far. That goes only by whether it was started, solved with help or solved unaided, so a grid with one bar can displace one that was nearly finished.

### Checked at run time

The searches for a puzzle, a hint and a nudge aren't proved. Their answers are checked on every call, and it's the checks that are proved. If one failed, you'd get an error, and not something false.

- Each invented puzzle is checked to have true remarks that settle it.
- A hint is checked to have been found unless the grid is solved, and its steps are checked to reach its advice.
- A nudge that offers something to note is checked to have found a step, and that step is checked to follow from your bars and notes.

### Only tested

- **Remarks.** Tests check what makes each kind of remark true, and that its English says the same. story/reader.tests is a separate model that judges a sentence from the grid's labels alone. It reads every kind of quote and exact meaning on random journeys on each train, and the cards of real pages. Tests also check that a count gets its tick or cross, at the latest when the grid is full.
- **The searches.** Tests check that a puzzle, a hint and a nudge are always found. Small puzzles are compared with a search of every journey, and nudges are followed to the end from random bars and notes.
- **Links.** The bunks, stations, sights, cast and remarks are pinned for 50 crossings of each train.
- **Hints.** The same reader follows hints through whole games. It checks that each conclusion, as worded, rules out just what its step does, and that a step quotes a remark only if that rules something out. A game on each train checks that the card prints the named bars and what the hint cites, in its first list and at each step.
- **Nudges.** Tests check that a nudge comes in the right order, takes the first step that's news, strikes out just what its words rule out, and keeps your other strikes. They also check that its card prints what it names and quotes, when it closes, and that a summary of notes says just what they allow.
- **Naming no more than is needed.** A hint or a nudge is proved to keep nothing that its own check could spare, but only tests show that the check isn't too strict. Through whole games, story/reasons.tests takes a hint's steps again without each named bar. A slow model there reads a nudge's words, and tries its step without each bar or set of notes, except the speaker's when a count is applied to someone else.
- **Draw from notes.** Rules 8 and 9 are only tested. Whom to draw is worked out from what you've written alone, which doesn't hold the hidden journey, but no claim covers the message or Undo. Tests also check when the button is disabled, and when notes say that a bar is in the way.
- **Saving.** Tests check saving the logbook in the browser, reading it back, recording help and awarding the star, and that a logbook from before there were notes opens whole. They damage an entry at every place, and cut the logbook short at every length. A loss has to be reported, and damage to one entry must cost no other crossing anything, unless it comes to name that crossing.
- **Clicks, scrolling and the film's opening.** Rules 10 to 12 are tested in Chromium, in windows from a phone's to a wide screen's. Those tests also check that a shaky press does what a still one does, that the grid stays still while it's pressed, and that Show notes stops clear of it.
- **What page tests can't see.** Three scripts watch the built page in Chromium. test/holding.mjs presses the grid on a page that has a scrollbar. test/contrast.mjs reads the bars' outlines from the screen in a high-contrast theme, dark and light. test/rocking.mjs checks that the carriage rocks, and is still when the film is paused, at a station or with reduced motion.
- **Everything else on the screen.** That includes gestures, keys, the focus, Undo in one tab or two, addresses, who is in which bunk in the film, and the sizes under [Small screens and high contrast](#small-screens-and-high-contrast).

## The finer rules

### Crossings and stars

- Each puzzle is a crossing. There are four trains, with 4 to 10 passengers, and each has 9,999 numbered crossings. They're invented in the browser, so the largest can take a second or so to open.
- A crossing's address gives a friend the same puzzle. An address that names no crossing opens the last one that you opened.
- **Departures** lists every crossing that you've begun or solved. The button with the crossing's name opens it.
- A crossing earns a star if it's first solved with no help, which means no hint, no nudge and no early film.

### Drawing

- Pick a passenger and drag along a row, or tap their first leg and then their last. Drag a bar's ends to resize it, and its middle to move it. The **?** button lists the keys.
- Escape or a tool's key drops a stroke that's under way.
- The pencil marks where someone without a bar might have been. A passenger's marks and notes are put away while they have a bar, and come back when it's erased.
- **Erase** takes the picked passenger's bar, or if there's none, their marks and notes together.
- **Undo** takes back up to the last 1,000 changes. It goes no further than when you opened the crossing, or when another tab last changed its grid.
- **Clear the grid** takes all the bars, marks and notes. It doesn't ask first, since Undo brings them back.

### Ticks and crosses

A remark is ticked or crossed once the people in it are drawn, or everyone if it's a count. A cross may come sooner. But someone who isn't drawn is supposed to be anywhere, even in a bunk that's full, since earlier crosses would do your thinking. **Exact meanings** spells each remark out.

### Notes

- The picked passenger's **notes** have three lists: bunks, stations to board at, and stations to leave at. Beside them, or under them where there's no room, are all the remarks that the passenger makes or is named in.
- Press a choice to strike it out or restore it. Press its **only** to keep just that one in its list, even if it was struck out. A heading of the bunks strikes out its whole compartment or height, and never restores it. Each of these is a button, and is one Undo if it changes anything.
- Nothing is struck out automatically. Notes never refuse a bar, change a tick or a cross, or cost a star.
- The notes allow each stay that has a remaining bunk, a remaining boarding station and a later remaining leaving station. The passenger's card sums up the lists that have strikes, or says that no stay is left.

### Draw from notes

- **Draw from notes** (D) draws everyone who has no bar and whose notes allow just one stay, whoever is picked. It takes the notes as they are, right or wrong, and costs no star. A brief message names only those who were drawn, in the order of the cards.
- The new bars are like any others. The picked passenger and the pencil stay as they were.
- Someone whose one stay has a bar in its way isn't drawn, because of rules 2 and 7. Their notes say that a bar is in the way. Where two people's stays clash with each other, the earlier card is drawn.
- The button is disabled, and D does nothing, when a press would draw nobody.

### Hints

- **Hint** (H) quotes the remarks that give you one more bar, or that show why one of yours is wrong. It can then talk you through them, and then draw or erase the bar. It reads no notes.
- Before its quotes, a hint names the bars of yours that it builds on, in the order of the passengers' cards. That gives away that they're right, which is fair once you've asked for help. It names no bar without which the same steps would reach the same conclusions and advice.
- A hint closes when you move or erase a bar that it names, or follow its advice. Moving a bar that it calls wrong counts as following it. Changing any other bar leaves it open.

### Nudges

**Nudge** (G) gives one step where Hint gives the whole chain. Only one hint or nudge shows at a time. A nudge ignores notes that are put away, picks the passenger concerned, and does the first of the following that applies. Ties go by the order of the cards, and then of the three lists.

1. **It points out a wrong bar,** by giving Hint's card.
2. **It offers to restore a list** in which a true choice is struck out. It names the passenger and the list, but not the choice. The card closes when that list changes or is put away.
3. **It offers to draw a bar** for someone whose notes allow just one stay, and shows those notes. As with a hint, drawing it removes any bar that you've since drawn in its way.
4. **It offers something to note,** from the first of Hint's steps that rules out a stay which the notes still allow. It quotes the step's remark, the rule of the bunks (rule 2), or both. **Talk me through it**, or asking again, adds Hint's conclusion. **Note that** then strikes out just what those words rule out, so it leaves alone a list that they don't mention.

A nudge that offers something to note names the bars and notes that its conclusion leans on. It names none without which the same step would reach the same conclusion. So a step that applies a count to someone else names the speaker's bar or notes, even in the rare case where trying every place for the speaker would do instead. Where the passenger's own notes and someone else's bar or notes would each be enough, it names the other person's.

A nudge that offers a bar or something to note closes when its advice has been followed, when its passenger is drawn, or when a named bar changes. It also closes when named notes are put away or regain a choice, even one that was struck out after the card opened. Other changes leave it open.

Something to note counts as followed once all that it rules out is struck out, or once the notes allow some stay and none that it rules out. So after keeping only Brume for boarding, you needn't strike out leaving there.

### Scrolling and the focus

- The grid stays where it is on the screen while you press it, so scrolling can't move it until you let go or drop the stroke. If the press picks someone with shorter notes, the grid doesn't jump afterward either. So the page may keep some empty room at its foot until you scroll up.
- **Show notes**, on the picked passenger's card, scrolls the notes into view, clear of the grid, and takes the focus there. If the window is too low for both, it shows the top of the notes.
- If a hint or a nudge closes while it holds the focus, that goes back to where it was when you last asked from outside the card. If that place is gone or disabled, or nothing had the focus, it goes to the grid. A focus that's outside the card stays there.
- The focus also goes to the grid if Draw from notes disables the control that held it. That's the button itself, or with D, a choice in notes that are now put away.

### The film

The film plays when you solve a crossing, and **Solution** plays it early. Its grid may need scrolling to, and Replay scrolls back up. In a small window, messages are out of sight while the film is open, since they'd cover it.

### Small screens and high contrast

- From a width of 360 px up, each sight's name over the grid is whole, centered over its leg and clear of its neighbors. Where the legs are narrow, every other name goes above its picture. Pencil marks fit their cells.
- From 360 px up, each choice in the notes is at least 32 px each way, with no sideways scrolling. Show notes and Draw from notes are at least that size too.
- After Show notes, the largest train's three lists fit a window of 360 by 800. On a small phone the notes may still need scrolling, and a brief message may cover some of them.
- In a high-contrast theme each bar has an outline, on the page and in the film. The picked passenger's is heavier, and in the theme's highlight color.

### Saved games

- Your bars, marks and notes are saved in the browser's logbook, and shared between its tabs. Any of them makes a crossing count as started. A logbook from before there were notes opens whole, with no warning.
- If the logbook is damaged, every entry that can be read is kept, and only a crossing whose entry can't be read starts afresh. A readable entry loses just the bars, marks and strikes that its grid can't hold.
- If damage leaves two entries naming one crossing, nothing says which is its own. So the one that got further stays, or else the first. That keeps a star, but may keep the wrong grid.
- When progress is lost, one sentence says so until you dismiss it, and doesn't come back after the next save. The logbook has no checksums, by design, so damage that leaves it sound, such as one changed digit, can't be noticed.
- Damage only to the record of the last crossing opened loses no progress, so nothing is said. An address that names no crossing then opens Milk Train No. 1.

## The code

    stet test --scripts    # runs the tests, some of which need Chromium
    stet prove             # proves the claims
    stet release           # writes the site to site/dist

The code is all in site/src. A file's tests and styles are beside it, and its claims are in it.

| Where | What it has |
|-|-|
| rules/ | Stays, remarks and puzzles, and the player's board, sheet and gestures |
| rules/options.stet, deduction.stet, generator.stet, grading.stet | The solver, and inventing and grading a puzzle |
| rules/hint.stet, hint/, goal.stet, finding.stet, nudge.stet | What a hint promises, its search, trimming and following, and nudges |
| story/ | Names and wording, the four trains, the logbook and its recovery, and the film's script |
| game.stet, address.stet | The open crossing, its address, saving and Undo |
| pointer.stet, pen.stet | Telling a click from a drag, and the stroke that's under way |
| tools.stet, drawing_from_notes.stet, keys.stet | What the buttons and keys do |
| guiding.stet, focus.stet | The hint or nudge that's on show, and where the focus goes |
| layout.stet, layout.css | Making room for the grid, and why the page scrolls or doesn't |
| app.stet, views/ | The page |
| art/ | The SVG people, carriage and scenery |
| playing.tests, pointing.tests, measuring.tests | The steps, the mouse and fingers, and the geometry that the page's tests share |

In the code, *notes* are always the player's, and the solver's lists are its *working*. *Guidance* is a hint or a nudge, and *help* is whatever costs the star.

**Take care with links.** A link or a saved grid names its puzzle only by train and number. So a change to the generator, to the solver, or to the hints by which puzzles are graded (rules/grading.stet and rules/hint/search.stet) changes what they refer to. The tests in story/crossing.tests watch for that. Rewording a remark is safe for links, but story/reader.tests has to learn the new sentence.

Of Stet's parts, the page uses the look, icons, dialog, toasts, tooltips, shortcuts and extra/undo. It leaves out extra/data_table, since the grid is a surface on which bars span columns, and has no records to sort or filter. It leaves out extra/sortable, which reorders rows, where these bars are resized and placed freely. It leaves out widgets/list_keys, since the notes are plain buttons, two to a choice, and Tab reaches them all.
