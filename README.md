# Olives on Tuned Nets

This web page is a toy for making short tunes. Branches drop olives over a terraced grove, the olives bounce down nets that you stretch, and each bounce plays a note. Shorter nets sound higher. You can also compose on a timeline, and the page rehangs the nets to play what you asked for.

To start it, run this in the project's folder, and open the address that it prints:

    stet run --watch

The page synthesizes all of its sound. It's written in Stet, whose pages are experimental, and has been tried only in Chromium.

## Your first tune

The music is a loop of eight beats, and each beat has four **ticks**. Under the picture, the timeline has a **lane** of notes for each branch.

1. Open the page. A first visit shows the tune First light, which is also in the Groves menu. Picual's lane has E4 on beat 1, G4 on 2½, C5 on 3½, A4 on 5, G4 on 6½ and D4 on 7½.
2. Drag the G4 on 2½ one tick to the right. The page asks "Move G4 to beat 2¾?", and adds "Every other note is kept." The picture shows the olive's new path, and each net that would change.
3. Click **Hear it first**. The loop plays, with that G4 a tick later.
4. Click **Accept**. The G4 is now on 2¾, the other notes are where they were, and the grove is saved.
5. Click **Undo**, and you have First light again.

Next, drag across the sky to stretch a net of your own. Help lists the keys.

## Words used below

- A **proposal** is an edit that the page shows and asks about, as in step 2. It appears in the **bar** beside the lanes.
- A note is **hollow** if it falls between two ticks, and its lane draws it as an outline.
- A note is **kept** if it still has the same time and pitch.
- A note is **in hand** from when you click or edit it until you accept, cancel or turn to another edit.
- A **plain move** slides one net along the olive's arc, and lets the later notes change.
- **Earlier** and **later** go by the olive's flight, and not by the timeline. A long flight runs over the loop's end, so a later note can be further left.
- A net is **silent** if no olive strikes it.

## What is proved, and what is only tested

The proofs are about the flights and the edits that the page works out. It's only tested that the page asks for the right edit, describes it truly, and saves just what was previewed, and only on Accept. The picture, the controls, the layout, saving and links are only tested too. No proof covers a call that panics.

### Flights and notes

- **Olives from one branch follow the same path until something is edited.** It's worked out from the grove alone, and starts at the branch's tip. The olives in the air are exactly those that the branch has dropped along it.
- **An olive never passes through a net.** Each bounce is on a net that it was about to touch, and between bounces it falls freely. The check for a touch is proved to miss none, but only tested to find no false one. It's also only tested where the ground and a net's ends lie, how an olive rebounds, and that it strikes the first net in its way and hops clear.
- **Each bounce of each olive has a note.** Each note is a real bounce with its net's pitch, and is due only when an olive is there. It's only tested that it sounds once in a loop, and on time.
- **In every scale, a shorter net has a higher note.** It's only tested that the net is drawn at that length, and sounds the note that's named.
- **In a crowd, notes are cut short, but none is left out or changed.** In a loop of 24 notes or fewer, each has a whole loop to ring. When a note is cut short, and that it fades without a click, are only tested.

The sound itself is only tested, and no test has a real sound device.

### Edits

Moving, writing, retuning, erasing and transposing are checked on every call. Unproved code suggests where the nets go, and every olive is then flown again. What's proved is that no bad suggestion passes that check, and that the check on rehung nets turns down no good one. That the search finds a way is only tested, and it does miss some.

- **A plain move lands its bounce exactly on the tick, on the same net.** Only that net's place is edited. The earlier bounces, the other branches' flights and their nets don't change. It's only tested that a drag asks for the tick under the pointer.
- **No move blocks an earlier arc.** The olive's path is unchanged up to the old bounce or the new one, whichever is first.
- **A move is refused only for a reason that's true where the net was tried.** The ticks to shade are exactly those that a plain move allows. It's only tested that the net is tried where the olive would strike the same part of it, and that a refused move can't be accepted.
- **A plain move lists each later bounce, and each new one.** One that's called kept or shifted is in the new flight at the time given. A net is said to lose a bounce only if it has fewer, and to gain one only if it has more. How the bounces are paired if a net has several is only tested.
- **When an edit promises to keep the other notes, they're all kept,** in order, and no more appear. A moved, written or retuned note has the time and pitch asked for, and an erased one is gone. It's only tested that the change is small, that its nets seldom cross, and that the oldest olive is tried first for a new note.
- **Such an edit leaves alone all that comes earlier.** The path is unchanged up to the edit, or for an erasure up to the bounce before. No net blocks that path or another branch's, and every net stays in the grove. The other branches, the silent nets and the earlier bounces' nets don't change, apart from the net just before an erased note. It's only tested that this one is just tilted, about its middle or the point that's struck.
- **Writing, retuning and erasing are refused for a true reason,** and "No way was found" is given only when no other applies. The wording is only tested.
- **A transposed lane keeps its rhythm.** Every note moves equally far along the scale and keeps its exact time, and none is added or lost. The other branches and the silent nets don't change, and every net stays in the grove. It's refused for a shared net exactly when there is one. It's only tested that presses add up, and stop at the scale's ends.
- **Transposing moves no net if all can be recut where they hang,** keeping every bounce, disturbing no other branch and staying in the grove. It's only tested that otherwise none is moved which could be put back by itself.
- **Snapping edits only nets' places.** The other branches, and the bounces before the first hollow note, keep their times, arcs and nets. That note ends on a tick beside it, if a plain move allows either. Choosing the nearer tick and snapping the later notes are only tested.
- **Hang a net adds one net inside the grove and edits nothing else,** unless there are 32 already. It's only tested that the net goes where it keeps the notes.
- **A grove that the page promised to bring back stays in the history until Undo returns it,** through any number of edits in any tab. Redo then returns to the grove that was left. It's only tested that the page marks each promise, saves what Undo returns, and says when that sets aside another tab's work. So is the rest of Undo.

## The rules

What's proved above is a rule too, and isn't repeated here.

### The grove

- A grove has up to 32 nets and one to four branches. An olive bounces up to 16 times.
- A net is cut to one of 16 lengths, so it's always in the scale, which the time of day sets.
- On a flight path, a dash marks a tick and a numbered circle marks a beat.
- You can drag a net or a branch's tip, and pull a knot to retune a net. Such edits by hand are made at once, and may change any bounce. Undo takes them back.
- A lane's name opens its branch's panel, which sets when the olives drop.
- **Hang a net** puts one on the branch's last arc, or else in open sky. In a crowded sky it can pile spare nets exactly on top of each other, so that they look like one.
- A net that passes exactly through a tip plays one note as each olive drops, and keeps the olive.

### Proposals

- Moving, writing, retuning, erasing, transposing and snapping each make a proposal, which you can hear first. Nothing is saved before Accept, which saves what was previewed. One Undo takes that back.
- There's one proposal at a time, so retuning a note drops a move of it that hasn't been accepted. A proposal outlasts a change of tempo, but any other edit withdraws it.
- The same request on the same grove gives the same proposal.
- An edit applies to every olive from the branch, so "Every other note is kept" leaves out the edited note's repeats.
- No proposal changes another branch, since in a loop all of its arcs have come earlier. So a net that two branches play can only be moved by hand.
- To keep notes, the page may slide and tilt the note's net and its branch's later ones. It prefers small changes, nets that don't cross, and strikes as hard as the old ones. A kept note's loudness and stereo place may still change, since they follow how hard the olive strikes and where the net hangs.
- A net that a proposal draws anew shows only its new name.

### Moving and snapping

- You move a note by dragging it to a shaded tick.
- While the switch **Keep later notes** is on, as it is at first, a move keeps them if a way is found. If not, the page says so and offers the plain move. With the switch off, every move is plain.
- The switch affects only moves, and doesn't change which ticks are allowed. It isn't saved, so it's on again after a reload.
- A plain move lists the later notes that would shift, be lost or be added. It pairs a net's bounces in order, so if a net loses the first of two, the list says that one shifts and the other is lost. The timeline shows the notes as they would be.
- **Snap to ticks,** in a branch's panel, makes a plain move of each hollow note, and warns of the notes that it would lose. It can leave more hollow notes than it found, since each net that it slides changes the later bounces.

### Writing, retuning and erasing

- A click on an empty tick writes a note there, by adding one net. A tick is empty unless a note is exactly on it.
- The new note starts with the pitch of the one before it in the flight, or else the sixth lowest. Of the olives in the air, the oldest for which a way is found plays it. An olive isn't in the air yet on the tick of its drop.
- A click on a note brings up Higher, Lower and Erase in the bar. Retuning goes by steps, and stops at the scale's ends. Erasing takes down the note's net, and may tilt the net just before, whose bounce keeps its time and place.
- These three edits keep every other note, or else they're refused. The reason is that no olive is in the air, there are 32 nets, the net plays another bounce too, or no way was found.

### Transposing

- **Transpose up** and **Transpose down,** in a branch's panel, move all of its notes a step along the scale, hollow ones too. A lane with no notes can't be transposed.
- Each of the branch's nets is recut, and keeps its middle and tilt where it can, even if it then crosses another. One that can't stay is slid, and nets are tilted only if sliding finds no way.
- It's refused if another branch plays one of the nets, or if no way is found.
- Presses add up in one proposal, even while it's refused. Coming back to no steps leaves nothing to accept.
- A press that would take a note past the scale's end changes nothing, not even another proposal, and a notice says so. Another such press renews the notice, so one copy shows at a time.

### When no way is found

"No way was found" doesn't mean that there is none. The search goes bounce by bounce and keeps only the 16 cheapest ways so far, so it can miss one that starts badly. If more than three olives could play a new note, they share 48 ways. It tries each net in up to seven places, at every degree within 20° of its tilt and at every fifth beyond. It seldom gets past a later net that's struck twice or may not move, since the olive has to meet that at the exact moment. Transposing first tries sliding each net by itself, and is likeliest to miss a way if a net is struck several times.

In the three tunes, the page keeps the later notes for 67 of the 68 allowed moves of one or two ticks. It writes a note on 225 of the 226 empty ticks that have an olive. Every lane can be transposed as far as the scale goes. Of those 106 transpositions, 93 move no net, ten only slide some, and three tilt some.

A move there takes about 10 ms, and up to 100 ms while the browser warms up. In a full grove, a transposition takes up to about a third of a second, and the slowest edit that we could find took under half a second.

### The keyboard

- Tab goes to a note, a net or a branch, and the arrows move it. Enter goes from a net or a branch to its panel.
- On a note, Up and Down retune, and with Shift they transpose its lane. Elsewhere on the timeline, they act on the proposal or the note that's in hand.
- On a lane, Left and Right choose a tick, and Enter writes a note there. Enter again accepts.
- Space plays or pauses, except on the switch, which it turns.
- **Delete** and Backspace go by where the focus is:
  - On the timeline they remove nothing at once. They propose erasing the note that has the focus or is in hand, or else withdraw the proposal.
  - On a net they take it down at once, if it's selected.
  - Elsewhere, even in the open Groves menu, they remove the selected net or branch at once. But if that's the net of the note in hand, they propose erasing the note, and if a net is selected during a transposition, they withdraw that.
  - They do nothing in a dialog or a drop-down list, and a grove's last branch stays. Undo brings back whatever they removed.

### Saving, links and Undo

- The browser keeps one grove, and a link can keep or share another. A browser that's killed may lose the latest edit, or the last few.
- The Groves menu has three tunes, and can make up more. The page asks before one of those or a link replaces your own grove, and promises that Undo will bring yours back. The promise lasts until it's kept, or that page is left or reloaded.
- Undo also remembers the latest 1,000 other edits, counting each repeat of a held key. It forgets them all when another tab changes the grove.
- If an Undo sets aside another tab's work, the page says so, and Redo returns to it. A new edit in either tab ends Redo.
- A tab that has missed another's edit gives way. It drops its own next edit, Undo or Redo, shows the newer grove and says so.

### The window

- The page holds still under a press or a drag, even if the wheel is turned. So the bar and the side panel keep their heights whatever they show. A drag goes as far as the hand does, however the page is scrolled.
- A proposal can be read in any window of at least 360 by 360. Its question or refusal shows whole, and so does any "Notes would be lost". Only a long list of later bounces scrolls. If the words are out of sight, the page scrolls to them once the hand has let go.
- Transpose up, Transpose down, Higher and Lower are the exception, and stay where they are when pressed. While the bar's words are out of sight or under a notice, a copy floats just below or above those buttons' group, however near the window's edge. It may cover another control, such as Prune this branch, until you answer or scroll to the bar's words. Cancel and Accept stay in the bar, and may need scrolling to.
- A lane is scaled to its own range of pitches, and grows until no note hides another. It keeps its height during a drag or a proposal, so new notes can overlap until they're saved.
- With four lanes, the side panel takes the window's whole height, if that's at most 1008 pixels and the window is at least 1280 wide. In a narrower or a low window, the panel may scroll, whatever the number of lanes.

### The sound

- A note rings until 24 more of the loop's notes have started, and then fades out in a twentieth of a second. So none is cut short in a grove of 24 notes or fewer, such as each of the three tunes. Nor is a net that's plucked by hand.
- Notes are sent to the speakers a fifth of a second early. An edit that holds the page for longer, as the slowest in a full grove do, can make some late or leave them out.
- In a lane of more than 32 notes, their glow doesn't fade, which saves time for the sound.

## The code

The page starts at site/src/app.stet, and has four folders beside it.

- **rules/** has the physics and the claims, with no vars or views. Start with flight.stet, and then fit.stet, which makes a plain move. composing.stet and transposing.stet make the edits that keep notes. They search with rehanging.stet and sliding.stet, and plan.stet checks what's found. promises.stet says what the edits promise, and move_refusal.stet and rewrite_refusal.stet say why they're refused.
- **state/** has what the page remembers. editor.stet holds the grove, and proposal.stet holds the proposal, which note_edits.stet makes. legibility.stet keeps its words readable, and deleting.stet has all that Delete does.
- **views/** draws the page, and **sound/** plays it.

The page's tests are beside app.stet, in a file for each subject. They share visits.tests, the groves in rules/samples.tests, and pointing.tests, which says how a new test should point.

The scripts run the built page in Chromium, and need Python 3. On a stand-in clock, test/sound.py measures each tone's pitch and start, and that a crowd doesn't clip, and test/damping.py checks each note of crowded groves. test/speed.py times the edits. slow/crowd.py plays up to 512 notes on the real clock, and expects no gap and no late note, so it needs an idle machine. The other files in test/ are their helpers.

    stet test
    stet test --scripts
    stet prove
    stet build && SITE=site/tmp/site slow/crowd.py

The page uses Stet's look, icons, dialogs, menus, toasts, tooltips, floating panel and shortcuts. It leaves out extra/undo, which can't keep a promised grove while it forgets the others, and extra/zoomable, which pans on a drag, since a drag here stretches a net. It also leaves out extra/sortable, since notes go to a time and not into an order, and extra/panes, since the timeline's height follows from its lanes.
