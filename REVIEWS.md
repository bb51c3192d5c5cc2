# Reviews

## 2027-01-09, at d4a2d4a

**No bug found.**

### What was tried

All of it was on the built page, in Chromium.

- About 190 random plays to the vote, over all five seasons, with about 200 strikes, 110 turns back and a reload every 20 seconds. Cards, warnings, stories, hearts, the cloakroom, arrivals, ballots, Gossip and pearls all matched a separate model, written from the README's rules and the game's tables.
- Double clicks on the buttons that change the screen, double taps on Strike out, a held Enter, striking by keyboard from four screens, and Escape from a question inside Seasons.
- A second tab that was frozen, one that had missed a change, the browser's Back button, full storage, and damaged saves.
- Each screen, and Gossip, Seasons and How to play, at 13 widths from 320 to 1100 pixels. None scrolls sideways.

### For the owner to decide

README.md names each of these gaps, and each could hurt a player. The worst is first.

1. **A tab that's still running the one-season game erases every pearl.** With 15 pearls and two visits in the Scandal Ball, I put on the staghorn in a tab running commit 5b7f7f4. The current tab became the Reef Ball with "0 of 15 pearls", and gave no notice. This matters only if that version was published.
2. **A damaged save loses every pearl, and the notice doesn't say so.** I took a save with 15 pearls and changed one deed to one that its outfit doesn't allow, leaving the pearls intact. The title said "Your saved game couldn’t be read, so this is a new season." After Get dressed it was "0 of 15 pearls", with four seasons shut. An unknown place, a pearl listed twice and a missing last character each did the same. Everywhere else, a new season keeps your pearls. The ruling that nothing need offer the old text back is from before there were pearls. No ordinary play gave such a save.
3. **Some early visits can't be struck out.** This is the README's open question. Climb the wedding cake on tide 1 and wear its sugar kelp on tide 5, and tide 1's button is disabled until tide 5 is struck out. The ticket makes no such exception. Nothing is lost, and Gossip says why.

## 2027-01-09, a second review, at 517276e

**One small bug, for players who use a screen reader.** No wrong figure or lost game was found.

### The bug

**A screen reader isn't told who would vote for you, or that the figures are hearts.**

- **Input.** In a new game, put on the fire sponge, Order the queue into line, and press Next tide. The Bakery's tab now has a green tick, since Polly would vote for you. Read the page in Chromium's accessibility tree.
- **The right answer.** That tab says "Bakery Polly +2 hearts would vote for you", and the card for Sweep up the crumbs says "Polly +1 hearts to Admiral". Those are the page's own labels for the tick and the heart, and README.md says that a screen reader is told all that's on a card.
- **What it did.** The tab is "Bakery Polly +2", and the card is "As anyone Polly +1 to Admiral Otto 0 to Admiral". Neither label is anywhere in the tree. The heart's is also missing from the stories, the cloakroom, the originals, the remarks and the ballots, as in "You drilled the bakery queue. +2".
- **The harm is small.** Every number is still there, the dressing screen says that a vote takes two hearts, and the cloakroom and the ballots give each vote in words.

### What was tried

All of it was in Chromium, where the first review didn't look. `stet release` passes, and its script is the same as the built page's. No real screen reader was tried.

- **The pictures,** against a separate model: the thought bubbles, the crab's pieces and the charts, for all 216 outfits in all six places. Then the stamps, the reactions and the originals' pieces in 116 plays, most of them heavy with promises or with one neighbor's hearts. All matched, and all those plays fit 320 pixels.
- **Gossip's table,** sorted each way by each column, and while another tab struck a visit out.
- **The keyboard:** the focus after each dialog, held arrow keys in the wardrobe and the places, and tabbing through five screens in ten short or sideways windows.
- **Saving:** blocked storage, storage cleared under an open question, a pearl won or a visit paid in another tab under that question, two tabs pressing at once, a piece in the wrong slot, and restarting the browser.
- **The browser's settings:** dark mode, forced colors, reduced motion, large text and touch. Also the accessibility tree, the tooltips, and the caller's badge on each of the six places from 320 to 1300 pixels.

### Blemishes, which aren't counted as bugs

- If storage is blocked, then at 390 pixels the notice "Your changes couldn't be saved on this device" covers Next tide until it's dismissed.
- With the browser's text at 24 pixels on a 390-pixel phone, every screen but the title scrolls sideways, and Make your entrance starts out of view.
- In forced colors, the chosen wardrobe tile looks like the others. The line under its rack still names the piece.

The first review's three questions for the owner are still open.
