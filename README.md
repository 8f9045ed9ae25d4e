# Olives on Tuned Nets

A musical toy in a web page. Branches drop olives over a terraced grove, the olives bounce down nets that you stretch, and the bounces play as a loop of eight beats. The page synthesizes all of its sound. It's written in Stet, whose pages are experimental, and has been tried only in Chromium.

    stet run --watch    # serves it, and prints the address
    stet test
    stet test --scripts # also records and times the built page, with Python 3 and Chromium
    stet prove
    stet build && SITE=site/tmp/site slow/crowd.py # listens for gaps, on an idle machine

## How to play

- **Press Play.** On each flight path, a dash marks a tick and a numbered circle marks a beat. A beat has four ticks.
- **Drag across the sky** to stretch a net. Drag a net or a branch's tip to move it, and pull a knot to retune a net.
- **Compose on the timeline.** Drag a note to a shaded tick, or click an empty tick to write one. Click a note to retune or erase it with the buttons beside the switch. The page draws each net that would change, and the new path. If a move doesn't keep the later notes, it lists those that would shift, be lost or be added. You can hear a proposal first, and then accept or cancel it.
- **Click a lane's name** to change when its branch drops, or to snap its hollow notes, which fall between ticks. A snap is previewed as a move is. **Transpose up** and **Transpose down** move all of its notes a step along the scale. **Hang a net** puts one on the branch's last arc, or else in open sky.
- **With the keyboard,** Tab to a note, a net or a branch, and move it with the arrows. On a note, Up and Down retune, Shift with either transposes its lane, and Delete erases. To write, Tab to a lane, choose a tick with Left and Right, and press Enter. Enter again accepts. Enter also goes from a net or a branch to its panel.
- The time of day sets the scale. **Groves** has three tunes, and can make up more. Your grove is saved in the browser, and can be shared as a link. Help lists the keys.

## The rules

A *plain move* slides one net, and lets the later notes change. A note is *kept* if it has the same time and pitch. "Earlier" and "later" go by the olive's flight, and not by the timeline.

| Rule | Proved | Only tested |
|-|-|-|
| Olives from one branch follow the same path until something is edited. | A branch has one path, which is worked out from the grove alone, and starts at its tip. The olives in the air are exactly those that the branch has dropped along that path. | That the page draws each one there. |
| Olives bounce off the nets. | An olive never passes through a net. Each bounce is on a net that the olive was about to touch, and between bounces it falls freely. | How fast and which way it leaves a net, and that it strikes the first net that it reaches and then hops clear. |
| The bounces are heard as a loop. | Each bounce of each olive has a note. Each note is a real bounce, with its net's pitch, and is due only when an olive is at that bounce. | That each note sounds once in a loop, and on time. |
| When the page says that every other note is kept, it is. | A moved, written or retuned note has the time and pitch that were asked for, and an erased one is gone. The branch's other notes are kept, in the same order, and no more appear. The other branches keep their paths, bounces and nets. | That the change is small, that its nets seldom cross, and that the oldest olive is tried first for a new note. |
| Those edits leave alone all that comes earlier. | The olive's path is unchanged up to the edit, or for an erase up to the bounce before. No net blocks that path or another branch's. Silent nets don't change, nor do those that an earlier bounce plays, apart from the one just before an erased note. Every net stays in the grove. | That the net before an erased note is only tilted, about its middle or the point that's struck. |
| Writing, retuning and erasing are refused for the true reason. | "No olive", "full" and "plays another bounce" are each given only when they're true, and "no way was found" only when none of those is. | The words for each. |
| A transposed lane keeps its rhythm. | Every note of the lane moves equally far along the scale and keeps its exact time, and none is added or lost. The other branches and the silent nets don't change, and every net stays in the grove. "Another branch plays one of its nets" is given exactly when it's true. | That presses add up, and stop at the scale's ends. |
| A transposed net keeps its middle and tilt where it can. | No net moves if all of them can be recut where they hang, keeping every bounce, disturbing no other branch and staying in the grove. | That if some have to move, none is moved which could be put back by itself. |
| A fitted net lands its bounce on the requested tick, and leaves earlier bounces alone. | After a plain move, the bounce is exactly on that tick and on the same net. The olive's earlier bounces, the other branches' flights and the nets that they play are unchanged. Nothing is edited but that net's place. | That a drag asks for the tick under the pointer. |
| Moves that would block an earlier arc are refused. | After any move, the olive's path is unchanged up to the old bounce or the new one, whichever is first, and the net blocks none of that path. | That the page won't accept a refused move. |
| A move is refused for a true reason, and the ticks that it can reach are shaded. | The reason is true of the one place where the net was tried. The ticks to shade are exactly those that a plain move allows. | That the net is tried in the right place, where the olive strikes the same part of it as before. |
| A plain move shows how the later bounces would change. | Each later bounce is listed, and so is each new one. One that's said to be kept or shifted is in the new flight at the time given. A net is said to lose a bounce only if it has fewer, and to gain one only if it has more. | How the bounces are paired if a net has several. |
| Snapping leaves alone all that comes earlier. | The other branches, and the bounces before the first hollow note, keep their times, arcs and nets. Only nets' places are edited. That first note ends on a tick beside it, if a plain move allows either. | That the nearer tick is chosen, and that the later hollow notes are snapped too. |
| Hang a net always hangs one. | It adds one net inside the grove and edits nothing else, unless there are 32 already. | That the net goes where it keeps the notes that were there. |
| Undo brings back a grove that the page promised to. | A promised grove stays in the history through any number of edits, in this tab or another, until an Undo returns it. Redo then returns to the grove that was left. | That the page marks each promise that it makes, saves what Undo returns, and says when that sets aside another tab's work. |
| In a crowd, a note rings until 24 more have started. | Damping leaves out no note and changes none. In a loop of 24 notes or fewer, each has a whole loop to ring. | That it's the 24th that damps a note, and that the note then fades without a click. |
| Shorter nets sound higher. | In every scale, a shorter length has a higher note. | That a net is drawn at that length, and that the note that's heard is the one that's named. |

These limits apply to the whole table:

- **The proofs are about the edits that the page works out, and not about its controls or its picture.** It's only tested that the page asks for the right edit, draws and describes it truly, saves nothing before Accept, and then saves what was previewed, as one step to undo. The beat marks, the lanes' layout, the keyboard, saving, links and the rest of Undo are only tested too.
- **Moving, writing, retuning, erasing and transposing are checked on every call.** Code that isn't proved suggests where the nets go. Every olive is then flown again, and the suggestion is dropped if a rule would break. What's proved is that no bad suggestion gets past that check, and that no good one fails it.
- **"No way was found" doesn't mean that there is none.** That the search finds a way to keep the notes is only tested, and it does miss some.
- **Where a net's ends and the ground lie is only tested.** The test of whether an olive touches a net is proved to miss no touch, and only tested to find none where there isn't one.
- No proof covers a call that panics.

The sound itself is only tested. test/sound.py plays the built page in Chromium on a stand-in clock, and measures the samples that would reach the speakers: each tone's pitch and start, and that a crowd of olives doesn't clip. test/damping.py checks each note's start and pitch in crowded groves. slow/crowd.py plays up to 512 notes on the real clock, and expects no gap and no late note. No test has a real sound device.

## Composing on the timeline

- **Moving.** While "Keep later notes" is on, as it is at first, the later notes keep their order, pitches and exact times, and no bounce is added. If no way is found, the page says so and offers the plain move, which slides one net. With the switch off, every move is plain. The switch doesn't change which ticks are allowed.
- **Writing** adds one net, struck on an empty tick. Its pitch starts as that of the note before it in the flight, or else the sixth lowest. Of several olives in the air, the oldest for which a way is found plays it.
- **Retuning** goes by steps, and stops at the scale's ends.
- **Erasing** takes down the note's net.
- Writing, retuning and erasing keep every other note, whatever the switch says. Otherwise they're refused, because no olive is in the air, there are 32 nets, the net plays another bounce too, or no way was found.
- **"Every other note is kept" leaves out the edited note's repeats.** An edit applies to every olive from the branch, so they change with it.
- The page may slide and tilt the note's net and its branch's later ones, but none that an earlier bounce or another branch plays. Erasing may also tilt the net just before, whose bounce keeps its time and place. Small changes are preferred, and nets that don't cross.
- A kept note keeps its time and pitch, but its loudness and stereo place may change, since they follow how hard the olive strikes and where the net hangs. The search prefers strikes as hard as the old ones.
- The same request on the same grove gives the same proposal. Nothing is saved before Accept, which saves what was previewed, as one step to undo.
- A proposal outlasts a change of tempo. Any other edit withdraws it.
- There's one proposal at a time, so retuning a note drops a move of it that hasn't been accepted.
- A tick is empty unless a note is exactly on it. An olive isn't in the air yet on the tick of its drop.
- The switch isn't saved, and is on again after a reload. Space turns it while it has the focus.
- A lane is scaled to its own range of pitches, and grows until no note hides another. It keeps its height during a drag or a proposal, so a crowd of new notes can overlap until it's saved.

### Transposing a lane

- Every note of the lane moves by the same number of steps and keeps its exact time, hollow ones too. None is added or lost, whatever the switch says.
- Each net that the branch plays is recut, and keeps its middle and tilt where it can, even if it then crosses another. One that can't stay is slid, and nets are tilted only if sliding finds no way. Silent nets and the other branches are left alone.
- Presses add up in one proposal, which replaces any other. Coming back to no steps leaves nothing to accept. Nothing is saved before Accept, which saves what was previewed, as one step to undo.
- A press that would take a note past the scale's end changes nothing, not even another proposal, and the page says so. Another such press renews that notice, so one copy shows at a time. A lane with no notes can't be transposed.
- It's refused if another branch plays one of the nets, since that lane would change too, or if no way is found. Presses still add up while it's refused.
- Elsewhere on the timeline than on a note, Shift with Up or Down transposes the lane of the proposal or of the note that's held.

### The search's limit

The search goes bounce by bounce, and keeps only the 16 cheapest ways so far, so it can miss one that starts badly. It tries each net at every degree within 20° of its tilt and at every fifth beyond, in up to seven places. If more than three olives could play a new note, they share 48 ways. It seldom gets past a later net that's struck twice, or that it may not move, since the olive has to meet that at the exact step.

In the three tunes, it keeps the later notes for 67 of the 68 allowed moves of one or two ticks, and writes a note on 225 of the 226 empty ticks that have an olive. test/speed.py times the built page. A step of a move takes about 10 ms in the three tunes, and up to 100 ms while the browser warms up. The slowest edit that we could find in a full grove took under half a second.

Transposing tries sliding each net by itself before it uses that search. Every lane of the three tunes can go as far as the scale does: of those 106 transpositions, 93 move no net, ten only slide some, and three tilt some. It can miss a way that exists, most likely if a net is struck several times, since one place has to suit every strike. A press takes up to about a quarter of a second in test/speed.py's full grove.

## Other rules

- **The page keeps one grove, and links keep others.** It asks before another replaces the player's own. A browser that's killed may lose the latest edit, or the last few.
- **Undo can always bring back a grove that the page asked about replacing,** until it has done so or that page is left or reloaded. Of the other steps it keeps the latest 1,000, where each repeat of a held key is one, and it forgets them all when another tab changes the grove.
- **If an Undo sets aside another tab's work, the page says so,** and Redo returns to it. As always, a new edit in either tab ends Redo.
- **Snap to ticks warns of the notes that it would lose,** and the player decides. It can also leave more hollow notes than it found, since each net that it slides changes the later bounces.
- **Delete removes the selected net or branch at once, unless a note is in hand,** when it proposes erasing that note. It acts even while the Groves menu is open, but removes nothing at once while the focus is on the timeline. Undo takes it back. A grove's last branch stays.
- **Hang a net can pile up spare nets in a crowded sky,** exactly on top of each other, so that they look like one.
- **"Earlier" means earlier in the olive's flight.** A long flight runs over the end of the loop, and an edit applies to every olive from its branch, so notes further left can change.
- **A fit never changes another branch,** since in a loop all of its arcs have come earlier. So a net that two branches play can only be moved by hand.
- **Edits by hand are free.** They may change any bounce, and Undo takes them back.
- **A preview pairs a net's bounces in order.** So if a net loses the first of two, the list says that one shifts and the other is lost. The timeline shows the notes as they would be.
- **A tab that has missed another's edit gives way.** It drops its own next edit, Undo or Redo, shows the newer grove and says so.
- **The page holds still under a press or a drag,** even if the wheel is turned. So a proposal's bar and the side panel keep their heights whatever they show. A drag goes as far as the hand does, however the page is scrolled.
- **A proposal can be read in any window of at least 360 by 360.** Its question or refusal shows whole, and so does "Notes would be lost" if any would. Only a long list of later bounces scrolls. If the words are out of sight, the page scrolls up or down to them once the hand has let go, except after the four buttons below.
- **Transpose up, Transpose down, Higher and Lower stay where they are in the window when they're pressed.** While the bar's words are out of sight or under a notice, a copy floats just below or above those buttons' group. So the words show however near the window's edge the button is. The copy may cover another control, such as Prune this branch, until you answer or scroll to the bar's words. Cancel and Accept stay in the bar, and may need scrolling to.
- **A note rings until 24 more of the loop's notes have started,** and then fades out in a twentieth of a second. A grove with no more notes than that, such as each of the three tunes, has none cut short. Nor is a net that's plucked by hand.
- **Notes are sent to the speakers a fifth of a second early.** An edit that holds the page for longer, as the slowest searches in a full grove do, can make some late or leave them out. In a lane of more than 32 notes, their glow doesn't fade, which saves time for the sound.
- **A net that a preview draws anew shows only its new name.**
- **With four lanes, the side panel takes the window's whole height,** if that's at most 1008 pixels and the window is at least 1280 wide. In a narrower or a low window, the panel may scroll, whatever the number of lanes.
- A net is cut to one of 16 lengths, so it's always in the scale. A grove has up to 32 nets and four branches, and an olive bounces up to 16 times. A net that passes exactly through a tip plays one note as each olive drops, and keeps it.

## The code

In site/src, rules/ has the physics and the claims, with no vars or views. Start with flight.stet, fit.stet and composing.stet, whose search is in rehanging.stet and whose check is in plan.stet. transposing.stet uses both, and its own search in sliding.stet. state/ has what the page remembers, views/ draws it, and sound/ plays it. The page's tests are beside app.stet, and those of its sound and speed are in test/ and slow/.

The page uses Stet's look, icons, dialogs, menus, toasts, tooltips, floating panel and shortcuts. It leaves out extra/undo, which can't keep a promised step while it forgets the others; extra/zoomable, which pans on a drag, since a drag here stretches a net; extra/sortable, since notes go to a time and not into an order; and extra/panes, since the timeline's height follows from its lanes.
