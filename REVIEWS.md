# Reviews

## 2027-01-09, at d4a2d4a

**No bug found.**

### What was tried

All of it was on the built page, in Chromium.

- About 190 random plays to the vote, over all five seasons, with about 200 strikes, 110 turns back and a reload every 20 seconds. Cards, warnings, stories, hearts, the cloakroom, arrivals, ballots, Gossip and pearls all matched a separate model, written from the README's rules and the game's tables.
- Double clicks on the buttons that change the screen, double taps on Strike out, a held Enter, striking by keyboard from four screens, and Escape from a question inside Seasons.
- A second tab that was frozen, one that had missed a change, the browser's Back button, full storage, and damaged saves.
- Each screen, and Gossip, Seasons and How to play, at 13 widths from 320 to 1100 pixels. None scrolls sideways.

### For the owner to decide

README.md names each of these gaps, and each could hurt a player. The worst is first.

1. **A tab that's still running the one-season game erases every pearl.** With 15 pearls and two visits in the Scandal Ball, I put on the staghorn in a tab running commit 5b7f7f4. The current tab became the Reef Ball with "0 of 15 pearls", and gave no notice. This matters only if that version was published.
2. **A damaged save loses every pearl, and the notice doesn't say so.** I took a save with 15 pearls and changed one deed to one that its outfit doesn't allow, leaving the pearls intact. The title said "Your saved game couldn’t be read, so this is a new season." After Get dressed it was "0 of 15 pearls", with four seasons shut. An unknown place, a pearl listed twice and a missing last character each did the same. Everywhere else, a new season keeps your pearls. The ruling that nothing need offer the old text back is from before there were pearls. No ordinary play gave such a save.
3. **Some early visits can't be struck out.** This is the README's open question. Climb the wedding cake on tide 1 and wear its sugar kelp on tide 5, and tide 1's button is disabled until tide 5 is struck out. The ticket makes no such exception. Nothing is lost, and Gossip says why.
