# Reviews

## 2027-01-08, after "Transpose a whole lane"

**Tried,** on the built page in Chromium:
- About 4,000 random clicks, drags and keys, with 535 proposals accepted. The timeline was compared with a separate model of the flights. Each Accept saved what was previewed, changed one lane and kept the notes that it promised to. Nothing was saved early, and the Undo and Redo that followed a third of them were exact.
- A shorter run with emulated touch, nine window sizes, two tabs, full storage, a killed browser, damaged links, a lane of 128 notes, and a net through a branch's tip.

Outside the browser, chains of edits on 1,500 tangled groves gave no panic. No proved rule failed. Nobody listened to the sound, or used a real touch screen.

### Bugs, worst first

**1. The player's grove is lost for good after an edit in another tab, though the page promised that Undo would bring it back.**
- Input: in tab A, make a grove of your own, such as First light with Picual transposed up. Open a link to another grove in tab B, and choose "Open it". Go back to A, and click Dusk. Then go to B to undo.
- Right answer: the player can get their grove back. They agreed to replace it on the words "Undo brings yours back until you leave the page", and neither page was left.
- What happened: Undo is disabled in B, and neither tab shows a notice. Undo in A only takes back Dusk, so the grove is gone. It also happens if the grove was replaced from the Groves menu, and another tab then changes the time of day.

**2. The same promise fails in one tab, after 1,000 edits, and each repeat of a held arrow key is one.**
- Input: make a grove of your own, choose Harvest dance, and then "Open it". Give a net the focus, and hold Shift with Right, and then with Left, for 1,000 repeats in all. At 30 a second, that's about 35 seconds over a whole visit. Then press Undo until it's disabled.
- Right answer: the player's grove comes back, as the dialog said. Neither the page nor README.md gives a limit.
- What happened: Undo stops at Harvest dance, and the player's grove is gone.

**3. Hang a net piles nets exactly on top of each other.** This one is small.
- Input: open Harvest dance. Click Cerignola's name and then Hang a net, 11 times or more.
- Right answer: each net goes on the last arc "or else in open sky", as README.md says. There's still plenty of that.
- What happened: from the 11th press on, each net is hung at (840, 140), just where the first was. The 22nd leaves 13 there, which look like one, so the grove is full with 20 nets showing.

### For the owner to decide

- **Delete can remove more than the player may expect, without a proposal.** Undo brings it back in both cases.
  - Click Picual's name and Transpose up, and press Delete or Backspace. The whole branch is pruned.
  - Retune Picual's G4 on 2½ and accept, click Play, and press Delete. The note's net is still selected, and is taken down at once, so five of the six notes go. With the focus on the note, Delete would have proposed erasing just that one.
- **Transposing can refuse when there's a way,** as README.md allows. Start from nothing, and hang an E5 net at (320, 150), tilted 8°. Up one step and up three are offered, but up two says "No way was found that keeps every other note". An A5 net at (276, 150), tilted -7°, keeps both bounces' exact times. Of 1,440 transpositions of one-net groves, five were refused, and three of those had a way. The words "every other note" don't suit a transposition, either.
- **With three lanes, a branch's panel is cut off in a laptop's window.** In First light it has to scroll by 46 pixels at 1280 by 720, and by 36 at 1536 by 730. With four lanes it fits in both.
- **A killed browser loses the latest edit,** as README.md warns. One that was made two seconds before the kill was gone, and the one before it was kept.
