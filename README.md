# Hide the Zebra

A lion is about to inspect a gallery whose floor flows with black and white bands. Flick each zebra tile so that it stops with its stripes carrying on the floor's, and then watch the lion try to find it. There's a tour of eleven galleries, and a new one every day.

It's a web page of HTML and SVG, written in Stet. Stet's pages are experimental, and this one has been tried only in Chromium.

    stet run --watch    # serves it at http://127.0.0.1:8080, with Node 22.15 or later
    stet test --scripts # the scripts and some of the tests need Chromium
    stet prove
    stet release        # writes the site to site/dist

## How to play

- **Drag the gold ghost** to set the direction and the strength, and **turn its ring** or the mouse's wheel to set the spin. The close-up shows what the lion would see. Then press **Flick**.
- After a bump, the ring stays where the flick is aimed, and the ghost leaves it. Dragging that ghost still moves the aim by the hand's movement, so off a wall the ghost may move against the hand. The ring's line and knob, and the waiting zebra, keep their presses even where they lie over it.
- Or **pull the zebra back** and let go, to flick it at once. Escape calls a drag off.
- The sliders work too, and so do the keys: the arrows aim, Q and E spin, F flicks, P peeks and U takes a flick back. Shift takes larger steps.
- Once in each round, **Take back** undoes your latest flick and lines it up again, so that you can correct it. It costs no stars.
- A zebra can nudge an earlier one into hiding, or out of it, and a label says which before you flick. A sleeping zebra can only be nudged. Tiles bounce off walls and planters, and slide under benches.
- A zebra's mismatches are thick, dark red marks on a pale band. The rest of its outline is a thin line, green if it's hidden well enough and gray if not. A zebra that's caught has a red ring round it.
- When the herd is down, the lion makes three inspections. Each one that finds a zebra hidden well enough earns a star.

## The rules

The lion looks at 300 evenly spaced places along a zebra's outline. A place is a mismatch if it isn't under a bench, and the coat there isn't the color of the floor. A zebra is caught if it's inspected, and less of its outline is hidden than the gallery asks for. The worst zebra is the one with the most mismatches, however long or short their runs. A perfect spot may be blocked by an earlier zebra, and that's part of the game.

The tour's last three galleries have **sleepers**: zebras that are on the floor when the round begins, and have to be nudged into hiding.

| Gallery | Asleep | To flick | Needs | Furniture | Help |
|-|-|-|-|-|-|
| The Dormitory | 1 | 2 | 70% | none | chalk |
| The Night Nursery | 1 | 3 | 72% | a bench | 2 peeks |
| Midnight | 2 | 3 | 74% | a planter | 3 peeks |

- A sleeper starts in the same place each time, at most 60% hidden, and at least 60 units from where its coat was copied. It touches nothing, and neither does the opening aim.
- It's never flicked, and moves only when a tile hits it. So none of these galleries gives three stars without a nudge.
- It's one of the herd in every other way. Sleepers come first in the roster, take the first names, and count as flicked first in a tie.
- In the perfect flicks, each sleeper is nudged home by a different zebra, which ends on its own spot too. Such a nudge has the ring's middle inside the room, and a spin under 180°. After perfect earlier flicks, any aim within 0.3° of its direction, 0.3% of its strength and 2° of its spin hides both well enough.
- A sleeper's spot is chalked for free while the player aims, but only while the sleeper isn't hidden well enough where it lies. In these galleries all chalk has its zebra's name. When a nudging zebra's own spot is chalked, a mark shows where to put the ring and its knob, but only if that flick would hide both well enough, as the zebras lie now.

In every gallery but Closing Time, each zebra on the floor that the lined-up flick would move, even at second hand, has a **label** near its ghost, such as "Zuri 49% → 94%". The second figure is exactly what it has once the flick is made, and a tick or a cross says whether that's enough. Labels stay on the board, don't overlap and take no presses. The waiting zebra never has one.

Each round, in every gallery, has one **take-back**, and never more. It undoes the latest flick, and leaves every zebra exactly where it was before. That zebra is up again with the same flick lined up, and making it again ends exactly as it did the first time.

- Before the first flick, or while a tile is sliding, it does nothing and isn't spent.
- The herd's last flick can be taken back until the lion has made its first inspection, which takes three seconds or more unless the player skips to the result. After that it can't, since a round has exactly three inspections and none is ever taken back.
- It costs no stars, so the score that a last flick saved stays on the record, unless it's beaten.
- It gives no peek back. A zebra that was peeked for has its chalk whenever it's up, and isn't paid for twice.
- Start over, Try again or a move to another gallery begins a round with a fresh one. A reload doesn't.

The page **stays still** under a thumb.

- The board doesn't move during a drag on it, and the same drag gives the same flick however far the page is scrolled. The wheel and the keys don't scroll until the drag ends.
- Take back keeps its place from the start of a round until the result is shown, unless the player scrolls or the window changes. So a tap where it was takes the flick back or does nothing.
- A second tap on Take back within **0.6 seconds** changes nothing, even if it strays up to 16 pixels onto the control above or beside it. After that, only the button itself is sure to do nothing. The keys don't wait, so U and then F make the flick again at once.
- Scrolling never changes the flick that's lined up. A swipe up or down from a slider only scrolls, and a touch on one that stops the page from coasting only stops it. A tap sets a slider as the finger lifts, and a drag along it as the finger moves.
- While a zebra is waiting, a touch on the board aims and the wheel over it spins, and neither scrolls. The touch aims even if it was meant to stop the page coasting. But a wheel that has scrolled the board under the mouse goes on scrolling, until the mouse moves or the wheel rests for a second.

A half-played round is kept. A reload, or a later visit, opens on its gallery with every zebra exactly where it lay, the same peeks and take-back spent, and the same chalk showing. A flick that was still sliding counts as made, and the aim that was being lined up isn't kept.

- One round is kept: the one with the latest flick, peek or take-back, in whichever tab.
- Its last flick, Start over or a move to another gallery forgets it, without asking. If that flick is taken back, it's kept again.
- Tabs don't follow each other. Start over, or a move to another gallery, forgets the kept round only in a tab that has that round with all of its flicks and peeks, and its take-back if that's spent.
- If a flick, a peek or a take-back can't be saved, the page says so and no round is kept, so that a reload can't give it back.
- A daily round opens only on its own date. Each date has its own gallery and its own score.
- A kept round that can't be read, or that no play could have made, is dropped, and costs no score.
- With none to open, a visit begins at the first gallery that has no star.

**Proved**, for every floor and every position. The proofs are about the rules, and not the page. That the page follows them as it draws, reads a press, saves and loads is only tested. So are the floor's color at a point, where the 300 places are, and how tiles turn, slide and touch. No proof covers a round in which the game panics.

The lion:

- It counts a place as a mismatch just when the place isn't under a bench, and the coat there isn't the floor's color. A zebra's percentage is the share of its places that aren't mismatches, and the herd's is their average. Both are rounded down.
- A zebra is caught just when it's inspected and its percentage is under the gallery's. One that lies where its coat was copied from has no mismatch, and is never caught.
- Each inspection that catches nobody earns a star. A round ends with three just when the whole herd is hidden well enough.
- The lion waits until every zebra that's awake has been flicked, and then makes exactly three inspections. An inspection moves nothing, and is never taken back.
- Each inspection is of the unchecked zebra with the most mismatches, sleepers included. A tie goes to the one that's first in the roster. No zebra is caught while one with more mismatches goes free.
- If that zebra has any mismatch, the lion aims its nose at the middle of a longest run of them.

Flicks and sleepers:

- A flick leaves every tile just where the game worked out that it would while the player aimed.
- A press on the ghost leaves the aim as it was. What a drag then does is only tested.
- Each zebra on the floor that a flick would move gets one label, and no other zebra does. The label has its percentage before and after the flick, and a tick just when it ends hidden well enough. No two labels are put at the same height. Leaving them out at Closing Time is only tested.
- The flick that the ring's mark stands for hides both its zebra and the sleeper well enough. That there's a mark when there should be is only tested.
- A sleeper starts where its gallery puts it, and is never flicked. If it isn't hidden well enough there, a round can't win three stars without moving it.

The take-back:

- If it's unspent, it can undo the flick that has just been made, even the herd's last, before the lion's first inspection. Every zebra goes back exactly where it was, the same flick is handed back, and making that again ends exactly as it did the first time. Taking a flick back after a peek, and refusing during a slide, are only tested.
- A round begins with one. Taking a flick back spends it, and no flick or peek restores it. It gives back no peek. All of that is for one tab: if two have the round open, each can use the take-back.

Galleries:

- Every gallery, on any date, has flicks that leave the whole herd with no mismatch, sleepers included, and win three stars. That's for those flicks, made in turn. A zebra that stops somewhere else can block the way.
- Laying out a gallery, tracing its bands and working out a slide always come to an end, though the proof doesn't say how soon.
- Each date's score is kept apart from every other date's, and from the tour's, and each date's floor is laid from a different random seed. That the floors really differ, and that the page asks for the right date, is only tested, for every day of forty years.

Scores and the kept round:

- A round has a score just when every zebra that's awake has been flicked. That's the stars and the herd's percentage that it will end with, unless the last flick is taken back.
- A gallery keeps the better of its old score and its new one, and no other gallery's is touched. So playing again never costs a star.
- A saved score counts only if it has 0 to 3 stars and 0 to 100 percent. No saved score can keep a perfect round off the record.
- A kept round's flicks, peeks and take-back read back as they were written, and put every zebra exactly where it lay.
- A round of the tour, or of today's gallery, can be opened again after any peek, any take-back, and any flick but the last. None opens in another gallery, with no zebra left to flick, or with more peeks than its gallery allows, and a daily one opens only on its own date.

**Checked on every call:** that the next zebra has a clear place to start. If the room were full, the game would panic, which is the only way that laying out a gallery's room and herd can. There are 540 places, and in tests no zebra blocks over 85 of them, and no planter over 50, so the fullest gallery leaves some free.

**Only tested:**

- What the player sees is what the lion judges. test/pictures.mjs compares the pixels of two boards, and of the close-up after a bump and beside a wall, with the rules' floor, coats, walls, benches and planters. It leaves out the eyes, the skirting, the corners, the planters' shadows, and a pixel or two at each change of color.
- Even in gray, a zebra's mismatches are marked and the rest of its outline isn't. The same script checks each place in pictures from four moments, apart from those under a name, the furniture or the lion, or right beside a mark.
- The 300 places are evenly spaced, and on the outline that's drawn.
- No search reaches its limit, so a gallery has all its furniture, and coats whose stripes run down the body. That's tried for the whole tour and for a sample of dates.
- A tile stops where its ghost was drawn. Tiles come to rest inside the room, and never on a planter or on each other.
- A sleeper lies exactly still until a tile reaches it. That's tried with hundreds of rounds of hits and near misses.
- Each of the four sleepers starts at most 60% hidden, clear of everything and far enough from its spot. Each nudge hides both zebras for all 245 aims that are within its margins.
- Labels are on the board, apart, near their ghosts and at least 19 pixels tall, and presses go through them. That's tried with four in a corner, at five sizes of window. They have names and roles for a screen reader, but none has been tried.
- The page plays the lion's three inspections out in order, and its figures, stars, red marks and sentences agree with the round. The lion's nose reaches its spot, even beside a planter, a bench or a wall.
- A round that's reloaded at every turn plays on, and scores, as one that's never left. That's tried in each gallery of the tour.
- A take-back calls the lion off, leaves a saved score alone, and stays spent after a reload. The last flick is taken back and made again in each gallery.
- A sleeper has chalk just while it isn't hidden well enough.
- The page stays still. That's tried in 13 windows, which have every layout, with drags of each kind, the longest readings, a crowded round, and taps that stray off Take back. Swipes from the sliders are tried in three. All of the touch is Chromium's emulation, and no real phone has been tried.
- Dragging, touch, the keys, interruptions, and saving from one tab or two.
- In any window of at least 320 by 540, or at least 568 by 320, the board, the close-up, Flick and Take back are in view together while the player aims, whatever the aim. That's tried at over 200 sizes, and at six for Take back while the lion is on its way. The caption, the sliders and the roster may need a scroll.

The tests play the sounds, but don't check what they sound like.

## What the brief left open

- A herd has three to five zebras, so in a larger one the best hidden are never inspected. A tie goes to the zebra that was flicked first.
- The lion walks to the middle of the worst zebra's longest run of mismatches. It makes its three inspections even if there's nothing to see.
- The ghost shows a flick's exact outcome, bumps and all, so the skill is in finding a place and a way to it. The Foyer and The Dormitory chalk each perfect spot, the others allow a few peeks, and in Closing Time the ghost has no stripes.
- The zebra that nudges is the first to be flicked in The Dormitory and The Night Nursery. In Midnight, the second nudges Zuri and the third Ziggy. Those layouts came from a random search, and are written out in `gallery`.
- A sleeper has a closed eye, Zs and violet chalk. It sleeps through a nudge, lies low for the lion like the others, and wakes if it's caught.
- The lion doesn't wait for a take-back. The buttons stay through its visit, and go when the result is shown. Flick and Peek are unavailable then, and so is Take back after the first inspection. Meanwhile the lion's report lies over the sliders, and over the close-up unless that's beside the buttons. On a phone, Skip to the result is at the report's top, well away from Take back, and may need a scroll. A round that two tabs have opened goes on as two, each with the take-back that it had.
- The caption keeps room for the longest thing that it has said in the round. Where it's above the buttons, it has room for the longest news from the start. So there may be a gap under it.
- A zebra that would be moved has a label even if its figure wouldn't change. Each label has a tenth of the board's height to itself, so on a phone or in a crowd it may cover part of a ghost or some chalk.
- If a zebra stops on the starting spot, the next one starts at the nearest clear place.
- If no herd with pretty coats can be found for a floor, it gets one that just fans out, and furniture that there's no space for is left out. Neither happens on any date from 2027 to 2066.
- Every gallery is open from the start. The browser keeps the best score in each, and whether the sound is on. A score is saved at the last flick, so it counts even if the player doesn't stay for the lion. Choosing the gallery that's being played carries on with its round, unless the result has been shown. A saved score that's out of range, or isn't two whole numbers, counts as none, and the other galleries keep theirs.

## The code

It's all in site/src, apart from two scripts in test/. One runs `pictures.tests`, and the other touches a page that's coasting.

| Part | Files |
|-|-|
| The rules, which have no state or views | `round` and `lion` have most of the claims, with `gallery`, `records` and `progress`, which is the flicks, peeks and take-back so far. `floor`, `marbling`, `room` and `gallery` make the puzzles, and `tile`, `flick`, `contact` and `slide` move the zebras. `nudge` works out the labels and the ring's mark, `rows` places the labels, `gesture` reads a drag, and `prowl` plans the lion's walk |
| The state | `play` has the round, `aim` the next flick, `hunt` the lion's visit, `hints` the peeks and the chalk, and `saved` what the browser keeps |
| The views | `app` is the page. `board` draws the room from `scenery`, `herd`, `guides`, `labels` and `inspection`, and `controls`, `slider` and `report` are the panel |

The page uses Stet's look, icons, dialog, tooltips and shortcuts. It leaves extra/data_table, since the roster is a short list with nothing to sort, and extra/zoomable and extra/gestures, since a drag on the board aims a zebra and doesn't pan or zoom. It leaves widgets/range_slider, which has two thumbs. The labels don't use widgets/floating or tooltips, which keep one box in the window, and not several apart on a board.
