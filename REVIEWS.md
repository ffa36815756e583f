# Reviews

## 2027-01-08, of c592463

I found two small bugs. I saw no wrong puzzle, tick, hint, nudge or star, no panic, and no saved work lost without a warning.

### Bugs

1. **In a narrow window, the keyboard's focus goes out of sight behind the grid.**
   - Input: open Grand Continental No. 37 at 800 by 800. Scroll until the violinist's name just shows at the bottom, pick the violinist, and press Shift+Tab seven times.
   - Right answer: the control that has the focus is in view, clear of the grid. Otherwise someone who plays by the keyboard can't see whom Enter will pick.
   - What it did: from the fourth press on, the focus is nowhere to be seen. At the seventh it's on the detective's card, which lies from 64 to 314 px down the window, wholly behind the grid, which covers 6 to 412. At 360 by 800, the same happens to six of the cards, Show notes and Exact meanings.
2. **Undo stops after 1,000 changes.** That takes a very long sitting, though every strike counts as one.
   - Input: on a blank Milk Train No. 1, draw the nurse. Pick the magician, and press the choice “upper 1” 1,000 times. Then press Undo until it's disabled.
   - Right answer: a blank grid, since README.md says that Undo “goes back as far as when you opened the crossing”.
   - What it did: Undo was disabled after 1,000 presses, with the nurse still drawn.

### For the owner to decide

- **Draw from notes can skip someone without saying so.** The ticket says “everyone”, and README.md makes an exception for a stay that has a bar in its way. On Milk Train No. 1, note the detective as lower 2, Cray to Ember, the magician as lower 2, Brume to Ember, and the nurse as upper 2, Ansk to Cray. With the nurse picked, press D. The detective's false bar is drawn, the magician's true one isn't, and the button is disabled. The reason shows only once the magician is picked. Should the message name those who were skipped?
- **On a phone, the largest train's notes are cramped.** At 390 by 664, the grid keeps the top 427 px, so after Show notes both lists of stations run off the bottom. At 360 by 800 they fit, but the message from Draw from notes covers all seven **only** buttons of “Left at” while it shows. Is that good enough?

### What I tried

- **Every crossing.** In a native build of the rules, I invented all 39,996, and followed nudges to the end of each, from a blank sheet or from random bars and notes. All were solved, with every remark ticked. The ten that were slowest there open in Chromium in 1.5 s or less.
- **The proved rules, on the built page in Chromium.** A solver of my own read the exact meanings of 56 crossings, and found just one journey for each, which the page accepted. In 100 random moves on each, a model checked the ticks and crosses, and 256 presses of Draw from notes with their messages, Undo and Redo. Each game was then finished by one press, for a star, or by nudges, for none.
- **Doing things twice, or at a bad time.** Double clicks, D with a hint, a nudge or a dialog open, H and G once solved, Undo after Clear, a drag that ends off the grid, and odd addresses.
- **Saved work.** Two tabs, Back to a cached page, playing in one tab while another opens a slow crossing, full storage, a logbook of 480 crossings (4.7 MB, and under 0.2 s a move), and logbooks that are cut short, junk or name one crossing twice.
- **Layout.** Show notes and Hint on each train, from 360 to 1920 px wide, by touch and by mouse. The grid never covered the notes or the card, and nothing scrolled sideways.
