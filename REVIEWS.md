# Reviews

## 2027-01-08, of c592463

I found two small bugs. I saw no wrong puzzle, tick, hint, nudge or star, no panic, and no saved work lost without a warning.

### Bugs

1. **In a narrow window, the keyboard's focus goes out of sight behind the grid.**
   - Input: open Grand Continental No. 37 at 800 by 800. Scroll until the violinist's name just shows at the bottom, pick the violinist, and press Shift+Tab seven times.
   - Right answer: the control that has the focus is in view, clear of the grid. Otherwise someone who plays by the keyboard can't see whom Enter will pick.
   - What it did: from the fourth press on, the focus is nowhere to be seen. At the seventh it's on the detective's card, which lies from 64 to 314 px down the window, wholly behind the grid, which covers 6 to 412. At 360 by 800, the same happens to six of the cards, Show notes and Exact meanings.
2. **Undo stops after 1,000 changes.** That takes a very long sitting, though every strike counts as one.
   - Input: on a blank Milk Train No. 1, draw the nurse. Pick the magician, and press the choice “upper 1” 1,000 times. Then press Undo until it's disabled.
   - Right answer: a blank grid, since README.md says that Undo “goes back as far as when you opened the crossing”.
   - What it did: Undo was disabled after 1,000 presses, with the nurse still drawn.

### For the owner to decide

- **Draw from notes can skip someone without saying so.** The ticket says “everyone”, and README.md makes an exception for a stay that has a bar in its way. On Milk Train No. 1, note the detective as lower 2, Cray to Ember, the magician as lower 2, Brume to Ember, and the nurse as upper 2, Ansk to Cray. With the nurse picked, press D. The detective's false bar is drawn, the magician's true one isn't, and the button is disabled. The reason shows only once the magician is picked. Should the message name those who were skipped?
- **On a phone, the largest train's notes are cramped.** At 390 by 664, the grid keeps the top 427 px, so after Show notes both lists of stations run off the bottom. At 360 by 800 they fit, but the message from Draw from notes covers all seven **only** buttons of “Left at” while it shows. Is that good enough?

### What I tried

- **Every crossing.** In a native build of the rules, I invented all 39,996, and followed nudges to the end of each, from a blank sheet or from random bars and notes. All were solved, with every remark ticked. The ten that were slowest there open in Chromium in 1.5 s or less.
- **The proved rules, on the built page in Chromium.** A solver of my own read the exact meanings of 56 crossings, and found just one journey for each, which the page accepted. In 100 random moves on each, a model checked the ticks and crosses, and 256 presses of Draw from notes with their messages, Undo and Redo. Each game was then finished by one press, for a star, or by nudges, for none.
- **Doing things twice, or at a bad time.** Double clicks, D with a hint, a nudge or a dialog open, H and G once solved, Undo after Clear, a drag that ends off the grid, and odd addresses.
- **Saved work.** Two tabs, Back to a cached page, playing in one tab while another opens a slow crossing, full storage, a logbook of 480 crossings (4.7 MB, and under 0.2 s a move), and logbooks that are cut short, junk or name one crossing twice.
- **Layout.** Show notes and Hint on each train, from 360 to 1920 px wide, by touch and by mouse. The grid never covered the notes or the card, and nothing scrolled sideways.

## 2027-01-08, of a2d8765

The code is as it was for the review above, so I looked where that didn't: the pointer, the film, dialogs, hints' words and unusual browser settings. I found two bugs, both seen in Chromium. I saw no wrong hint or star, and no panic.

### Bugs

1. **Clicking a bar can move it to another bunk, when the page is scrolled to the bottom.**
   - Input: open a blank Milk Train No. 1 at 1440 by 900. Draw the detective in upper 2, Cray to Ember. Turn on Exact meanings, pick the magician, and scroll to the bottom of the page. Click the detective's portrait on that bar, and let the mouse slip 1 px sideways while the button is down.
   - Right answer: the detective is picked, and stays in upper 2. The pointer never moved up or down, and a player who only picks someone mustn't get a different answer on the grid.
   - What it did: the grid jumped 88 px down as the button was pressed, and the bar went to upper 1, which was saved. No remark got a cross. Undo brings it back, if the player notices.
   - It also happens at 1280 by 800 and 1920 by 950. With Exact meanings on, about half of the first 12 Milk Trains can jump by over half a row at each of those sizes. With it off that's rarer: on No. 4 at 1280 by 800, draw the pilot in upper 2, Arden to Dovra, pick the chef, scroll down, and click the same way. The pilot goes to lower 1.
2. **On a phone held sideways, the film plays with its carriage out of sight.**
   - Input: open Grand Continental No. 37 at 844 by 390, by touch. Press Solution, and then Show me.
   - Right answer: the carriage is in view when the film starts, since SPEC.md says that the solution plays as a rocking cutaway carriage.
   - What it did: the dialog opened already scrolled 249 px down, and stayed there while the film ran. It showed the track, the caption, the grid and Pause, but none of the carriage, the title or the Close button. The player has to think of scrolling up. It's the same at 667 by 375. On Milk Train No. 1 at those sizes, over half of the carriage is cut off.

### For the owner to decide

- **In a high-contrast theme, bars have no body or ends.** With forced colors, Milk Train No. 1's magician, drawn from Brume to Ember, is just a portrait and a name between Cray and Dunlo, and looks one leg long. Only the gaps in the grid's lines and the passenger's card say otherwise. Should the page support those themes?
- **The least slip counts as a drag.** The middle of a two-leg bar lies on the line between its legs. A click there that slips 1 px across the line moves the bar a whole leg, even when the page stays still. Should a drag have to go a few pixels first?

### What I tried

- **Hints.** In a native build of the rules, I followed hints to the end of the first 1,000 crossings of each train, from a blank grid and from two with random right and wrong bars. Each of the 84,259 hints quoted something, no step's conclusion was empty, and no crossing repeated a remark. The longest hint had 30 steps.
- **The film.** On five crossings, covering every train, the sleepers and the stations' announcements agreed with the film's grid at every half second. I also let it run out and replayed it. The longest announcement in those 4,000 crossings fits at 360 px.
- **Random play.** About 4,000 keys, drags, second fingers, cancelled touches, buttons and presses of Back, some in the middle of a drag, by mouse and by touch. The saved bars always had the same legs as those on the screen.
- **Keys.** A whole game by the keyboard. E and H do nothing behind How to play, Departures or the question before the film, and E and Undo do nothing behind the film. Ctrl+H, Ctrl+G and Alt+H cost no star.
- **Saved work.** With storage blocked, the game plays on and says that it can't save. A frozen tab takes in another tab's bars when it wakes, and can't undo them.
