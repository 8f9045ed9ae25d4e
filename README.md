# Olives on Tuned Nets

A musical toy in a web page. Branches drop olives over a terraced grove, the olives bounce down nets that you stretch, and the bounces play as a loop of eight beats. The page synthesizes all of its sound. It's written in Stet, whose pages are experimental, and has been tried only in Chromium.

    stet run --watch    # serves it, and prints the address
    stet test
    stet prove

## How to play

- **Press Play.** On each flight path, a dash marks a tick and a numbered circle marks a beat. A beat has four ticks.
- **Drag across the sky** to stretch a net. Drag a net or a branch's tip to move it, and pull a knot to retune a net.
- **Drag a note on the timeline.** The ticks that it can reach are shaded. The page draws the slid net and the new path, and lists the later bounces that would shift, be lost or be added. You can hear the move first, and then accept or cancel it.
- **Click a lane's name** to change when its branch drops, or to snap its hollow notes, which fall between ticks.
- The time of day sets the scale. **Groves** has three tunes, and can make up more. Your grove is saved in the browser, and can be shared as a link. Help lists the keys.

## The rules

| Rule | Proved | Only tested |
|-|-|-|
| Olives from one branch follow the same path until something is edited. | A branch has one path, which is worked out from the grove alone. Every airborne olive is at a step of that path, and dropped on the branch's schedule. | That no olive is left out, and that the page draws each one there. |
| A fitted net lands its bounce on the requested tick, and leaves earlier bounces alone. | If a fit is allowed, the bounce is exactly on that tick and on the same net. The olive's earlier bounces and the other branches' flights are unchanged, and nothing is edited but that net's place. | That a drag asks for the tick under the pointer, and that Accept saves what was previewed. |
| Moves that would block an earlier arc are refused. | If a fit is allowed, the olive's path is unchanged up to the old bounce or the new one, whichever is first, and the net touches none of that path. | That fair moves are allowed, that refusals give the right reason, and the geometry of whether two lines touch. |
| Shorter nets sound higher. | In every scale, a shorter length has a higher note. | That a net is drawn at that length, and that the note's frequency is sent to the synthesizer on time. |

The two rules about fitting are checked on every call: `fit` flies every olive again with the net in its new place, and refuses the move if a rule would break. What's proved is that nothing gets past that check.

It's also proved that an olive never passes through a net, by the same test of touching, and that the list of changes has as many old and new bounces as the flights do. Which bounce gets which change is only tested, as are the beat marks, saving, Undo and links. The synthesizer is only tested to run without an error.

## Where the brief was silent

- **"Earlier" means earlier in that olive's flight.** A long flight runs over the end of the loop, so a later bounce can show to the left on the timeline. Moving a note moves that bounce for every olive from its branch.
- **A fit never changes another branch,** since in a loop all of its arcs have come earlier. So a net that two branches play can only be moved by hand.
- **Edits by hand are free.** They may change any bounce, and Undo takes them back.
- A net is cut to one of 16 lengths, so it's always in the scale. A grove has up to 32 nets and four branches, and an olive bounces up to 16 times.

## The code

In site/src, rules/ has the physics and the claims, with no vars or views. Start with flight.stet and fit.stet. state/ has what the page remembers, views/ draws it, and sound/ plays it. The page's tests are beside app.stet.

The page uses Stet's look, icons, dialogs, menus, toasts, tooltips, shortcuts and extra/undo. It leaves out extra/zoomable, which pans on a drag, since a drag here stretches a net; extra/sortable, since notes go to a time and not into an order; and extra/panes, since the timeline's height follows from its lanes.
