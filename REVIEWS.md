# Reviews

## 2027-01-08, after "Transpose a whole lane"

**Tried,** on the built page in Chromium:
- About 4,000 random clicks, drags and keys, with 535 proposals accepted. The timeline was compared with a separate model of the flights. Each Accept saved what was previewed, changed one lane and kept the notes that it promised to. Nothing was saved early, and the Undo and Redo that followed a third of them were exact.
- A shorter run with emulated touch, nine window sizes, two tabs, full storage, a killed browser, damaged links, a lane of 128 notes, and a net through a branch's tip.

Outside the browser, chains of edits on 1,500 tangled groves gave no panic. No proved rule failed. Nobody listened to the sound, or used a real touch screen.

### Bugs, worst first

**1. The player's grove is lost for good after an edit in another tab, though the page promised that Undo would bring it back.**
- Input: in tab A, make a grove of your own, such as First light with Picual transposed up. Open a link to another grove in tab B, and choose "Open it". Go back to A, and click Dusk. Then go to B to undo.
- Right answer: the player can get their grove back. They agreed to replace it on the words "Undo brings yours back until you leave the page", and neither page was left.
- What happened: Undo is disabled in B, and neither tab shows a notice. Undo in A only takes back Dusk, so the grove is gone. It also happens if the grove was replaced from the Groves menu, and another tab then changes the time of day.

**2. The same promise fails in one tab, after 1,000 edits, and each repeat of a held arrow key is one.**
- Input: make a grove of your own, choose Harvest dance, and then "Open it". Give a net the focus, and hold Shift with Right, and then with Left, for 1,000 repeats in all. At 30 a second, that's about 35 seconds over a whole visit. Then press Undo until it's disabled.
- Right answer: the player's grove comes back, as the dialog said. Neither the page nor README.md gives a limit.
- What happened: Undo stops at Harvest dance, and the player's grove is gone.

**3. Hang a net piles nets exactly on top of each other.** This one is small.
- Input: open Harvest dance. Click Cerignola's name and then Hang a net, 11 times or more.
- Right answer: each net goes on the last arc "or else in open sky", as README.md says. There's still plenty of that.
- What happened: from the 11th press on, each net is hung at (840, 140), just where the first was. The 22nd leaves 13 there, which look like one, so the grove is full with 20 nets showing.

### For the owner to decide

- **Delete can remove more than the player may expect, without a proposal.** Undo brings it back in both cases.
  - Click Picual's name and Transpose up, and press Delete or Backspace. The whole branch is pruned.
  - Retune Picual's G4 on 2½ and accept, click Play, and press Delete. The note's net is still selected, and is taken down at once, so five of the six notes go. With the focus on the note, Delete would have proposed erasing just that one.
- **Transposing can refuse when there's a way,** as README.md allows. Start from nothing, and hang an E5 net at (320, 150), tilted 8°. Up one step and up three are offered, but up two says "No way was found that keeps every other note". An A5 net at (276, 150), tilted -7°, keeps both bounces' exact times. Of 1,440 transpositions of one-net groves, five were refused, and three of those had a way. The words "every other note" don't suit a transposition, either.
- **With three lanes, a branch's panel is cut off in a laptop's window.** In First light it has to scroll by 46 pixels at 1280 by 720, and by 36 at 1536 by 730. With four lanes it fits in both.
- **A killed browser loses the latest edit,** as README.md warns. One that was made two seconds before the kill was gone, and the one before it was kept.

## 2027-01-08, a second look at the same code

**Tried,** on the built page in Chromium, where the review above hadn't looked:
- **Narrow and low windows,** with a mouse and with emulated touch, after the page had scrolled. Both bugs are there.
- **The sound in real time,** by the notes that the page schedules. None was dropped or doubled through tempo drags, quick pauses or 100 seconds in a hidden tab. For a move, a retuning, an erasure and a transposition, Hear it first played just what Accept then did. None of 22 crowded groves clipped, though one peaked at 0.99.
- **713 random groves.** No note hid another, Hang a net kept every note, and none of 550 snaps changed another lane. Surprise me gave 150 different groves, each in under a second.
- Keys while a dialog or menu is open, double clicks, blocked storage, Back and Forward, a link that arrives during a dialog, and links that are escaped or lack their padding.

Nothing panicked, and no proved rule failed. Nobody listened to the sound, or used a real phone. The code hasn't changed, so the three bugs above are still open.

### Bugs, worst first

**4. In a narrow window, touching a net throws it across the grove, and the spoiled tune is saved.**
- Input: open First light on a phone of 390 by 844. Tap Picual's olive at the left of its lane, which scrolls the page down to its panel. The G3 net is still in view. Drag it 30 pixels to the right.
- Right answer: the net moves to the right, and stays at its height, as the finger did. A press that hardly moves only selects it.
- What happened: the page jumps under the finger, and the net goes from (593, 463) to (676, 217). Kalamata loses both G3s. Undo mends it.
- A mouse does it too. At 800 by 900, click Picual's olive, and then click the G3 net with a slip of one pixel. The net rises by 190, Kalamata loses both G3s, and Picual gains six hollow notes.
- From the same start, a press on empty sky at (350, 380) with a slip of one pixel hangs an upright C3 net, which changes two lanes. A tap on an empty tick proposes nothing.
- A net was thrown at all seven sizes tried, from 390 to 820 wide. On the three phones, it's enough to scroll to the foot of the page first, with nothing selected.

**5. On a phone held sideways, a proposal can't be read, not even its warning of lost notes.**
- Input: open First light at 844 by 390, with touch. Turn "Keep later notes" off, and drag Picual's G4 from 2½ to 2.
- Right answer: the page asks "Move G4 to beat 2?", and lists the four later notes as lost. SPEC.md has it show how the later bounces would change, and README.md says that it lists them.
- What happened: the words get a column 15 pixels wide, about one letter. None of the list shows, and Accept can be pressed. Only the picture and the faded notes tell of the loss. At 932 by 430, the list is out of sight too.
- Tap that G4 and then Higher, and the question has no width at all, while Accept is off the screen's right edge until the page is scrolled sideways. That's so at 852 by 393, 915 by 412 and 932 by 430 as well. With a mouse at 900 by 700, the question gets 11 pixels.

### For the owner to decide

- **"Every other note is kept" leaves out the note's repeats.** In First light, Delete on Kalamata's G3 on 3 asks "Erase G3 on beat 3? Every other note is kept." Accept erases the G3 on 7 too. README.md says that an edit applies to every olive from its branch, but the question doesn't.
- **Snap to ticks can leave more hollow notes than it found.** It did in 55 of those 550 snaps.
- **Delete still acts while the Groves menu is open.** With a branch selected, it prunes that branch. Dialogs do hold it back.
- **The sound may break up at the limits.** With 512 notes at tempo 160, Chromium counted over 1,500 gaps in about 20 seconds for one grove, and just one gap for another. It may depend on the machine's load. There were none with 256 notes at 120.
