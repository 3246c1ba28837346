# Hide the Zebra

A lion is about to inspect a gallery whose floor flows with black and white bands. You flick zebra tiles so that each stops with its stripes carrying on the floor's, and then watch the lion try to find them. There's a tour of eleven galleries, and a new one every day.

The game is a web page of HTML and SVG, written in Stet. Stet's pages are experimental, and this one has been tried only in Chromium.

## Start it

    stet run --watch    # serves it at http://127.0.0.1:8080, with Node 22.15 or later
    stet test --scripts # the scripts and some of the tests need Chromium
    stet prove
    stet release        # writes the site to site/dist

## Play a round

A zebra waits at the foot of the board, and a gold ghost shows where it would stop. **Drag the ghost** to set the direction and the strength, and **turn its ring** or the mouse's wheel to set the spin. The close-up shows what the lion would see. Then press **Flick**. You can also **pull the zebra back** and let go, which flicks it at once.

The sliders work too, and so do the keys. The arrows aim, Q and E spin, and Shift takes larger steps. F flicks, P peeks, U takes a flick back, and Escape calls a drag off.

To try it, open The Foyer, where a first visit begins. Set the sliders as below, and press Flick after each row. Once you've clicked a slider, the arrow keys move it one step at a time.

| Zebra | Direction | Strength | Spin |
|-|-|-|-|
| Zuri | 29.0° left | 58.0% | 32° clockwise |
| Ziggy | 18.0° right | 65.0% | 64° clockwise |
| Zola | 26.0° left | 33.0% | 5° clockwise |

After the first flick the caption says "Zuri blends in, at 85% hidden." After the third, the lion comes, and is fooled by Zuri, Zola and Ziggy. You win three stars, and the caption says "3 of 3 zebras got away. On average, the herd was 90% hidden."

## The rules

### Flicks

- A herd has three to five zebras, and each one that's awake is flicked in turn. If one stops on the starting spot, the next starts at the nearest clear place.
- Each coat is copied from a place on the floor, which is that zebra's perfect spot. An earlier zebra may block the way to it.
- Tiles bounce off walls, planters and each other, and slide under benches. So a flick can nudge an earlier zebra into hiding, or out of it.
- The ghosts show a flick's exact outcome. After a bump, the ring stays where the flick is aimed, and the ghost leaves it. Dragging the ghost still moves the aim by the hand's movement, so off a wall it may move against the hand. The ring's line and knob, and the waiting zebra, keep their presses even where they lie over it.
- Each zebra on the floor that the lined-up flick would move, even at second hand, has a **label** near its ghost, such as "Zuri 49% → 94%". The second figure is exactly what it will have, even if that's no change, and a tick or a cross says whether it's enough. The waiting zebra has no label.
- Labels stay on the board, don't overlap and take no presses. Each has a tenth of the board's height to itself, so on a phone or in a crowd it may cover part of a ghost or some chalk.

### The lion

- The lion looks at 300 evenly spaced places along a zebra's outline. A place is a **mismatch** if it isn't under a bench, and the coat there isn't the color of the floor. A zebra's percentage is the share of its places that aren't mismatches, and the herd's is their average. Both are rounded down.
- When the herd is down, the lion makes exactly three inspections, even if there's nothing to see. Each is of the unchecked zebra with the most mismatches, however long their runs, and a tie goes to the one that's first in the roster. So in a larger herd the best hidden are never inspected.
- The lion puts its nose at the middle of that zebra's longest run of mismatches. The zebra is **caught** if its percentage is under what the gallery needs, and otherwise you earn a star.
- Mismatches are drawn as thick, dark red marks on a pale band. The rest of an outline is a thin line, which is green if the zebra is hidden well enough and gray if not. A zebra that's caught has a red ring round it.

### Galleries

- Every gallery is open from the start. Choosing the one that's being played carries on with its round, unless the result has been shown. Start over, Try again or a move to another gallery begins a new round.
- The Foyer and The Dormitory chalk each zebra's perfect spot. The others allow a few **peeks**, each of which chalks one zebra's spot whenever that zebra is up.
- At Closing Time the ghost has no stripes, the close-up has no floor while you aim, and there are no labels.
- Each date has its own gallery, Today's Exhibition, with its own score.
- If no herd with pretty coats can be found for a floor, it gets one that just fans out, and furniture that there's no space for is left out. Neither happens on any date from 2027 to 2066.

### Sleepers

The tour's last three galleries have sleepers, which are on the floor when the round begins.

| Gallery | Asleep | To flick | Needs | Furniture | Help | The flicks that nudge |
|-|-|-|-|-|-|-|
| The Dormitory | 1 | 2 | 70% | none | chalk | the first |
| The Night Nursery | 1 | 3 | 72% | a bench | 2 peeks | the first |
| Midnight | 2 | 3 | 74% | a planter | 3 peeks | the second for Zuri, and the third for Ziggy |

- A sleeper starts in the same place each time, at most 60% hidden, and at least 60 units from its perfect spot. It touches nothing, and neither does the opening aim.
- It's never flicked, and moves only when a tile hits it, so none of these galleries gives three stars without a nudge. In every other way it's one of the herd. Sleepers come first in the roster, and take the first names.
- It has a closed eye and Zs. It sleeps through a nudge, lies low for the lion like the others, and wakes if it's caught.
- In the perfect flicks, each sleeper is nudged home by a different zebra, which ends on its own spot too. Such a nudge has the ring's middle inside the room, and a spin under 180°. After perfect earlier flicks, any aim within 0.3° of its direction, 0.3% of its strength and 2° of its spin hides both well enough.
- While you aim, a sleeper that isn't hidden well enough has its spot chalked in violet, for free. In these galleries all chalk has its zebra's name.
- When a nudging zebra's own spot is chalked, a mark shows where to put the ring and its knob, but only if that flick would hide both well enough as the zebras lie now.

### The take-back

- Each round has one take-back, and never more. It undoes the latest flick, and leaves every zebra exactly where it was before. That zebra is up again with the same flick lined up, and making it again ends exactly as it did the first time.
- Before the first flick, or while a tile is sliding, it does nothing and isn't spent.
- The herd's last flick can be taken back until the lion has made its first inspection. That takes three seconds or more, unless you skip to the result, and the lion doesn't wait. No inspection is ever taken back.
- It costs no stars, so the score that a last flick saved stays on the record until it's beaten. It gives back no peek, and no zebra's peek is paid for twice.
- The button keeps its place from the start of a round until the result is shown, unless you scroll or the window changes. So a tap where it was takes the flick back or does nothing.
- A second tap within 0.6 seconds changes nothing, even if it strays up to 16 pixels onto the control above or beside the button. After that, only the button itself is sure to do nothing. The keys don't wait, so U and then F make the flick again at once.

### What the browser keeps

The browser keeps whether the sound is on, and the best score in each gallery. A score is saved at the last flick, so it counts even if you don't stay for the lion. One that isn't two whole numbers, with 0 to 3 stars and 0 to 100 percent, counts as none, and the other galleries keep theirs.

It also keeps one half-played round. A move is a flick, a peek or a take-back, and the round that's kept is the one with the latest move, in whichever tab.

- A reload or a later visit opens that round, with every zebra exactly where it lay, the same moves spent and the same chalk showing. A flick that was still sliding counts as made, and the aim that was being lined up is lost. With no round to open, a visit begins at the first gallery that has no star.
- The round is forgotten at its last flick, and kept again if that's undone. Start over or a change of gallery forgets it without asking, but only in a tab that has that round with all of its moves.
- Tabs don't follow each other. A round that two have opened goes on as two, each with the moves that it had left.
- If a move can't be saved, the page says so and no round is kept, so that a reload can't give the move back.
- A daily round opens only on its own date. A round that can't be read, or that no play could have made, is dropped, and costs no score.

### The screen

- In any window of at least 320 by 540, or at least 568 by 320, the board, the close-up, Flick and Take back are in view together while you aim. The caption, the sliders and the roster may need a scroll.
- The board doesn't move during a drag on it, and the same drag gives the same flick however far the page is scrolled. The wheel and the keys don't scroll until the drag ends.
- While a zebra is waiting, a touch on the board aims, even if it was meant to stop the page coasting, and the wheel over the board spins. Neither scrolls. But a wheel that has scrolled the board under the mouse goes on scrolling, until the mouse moves or the wheel rests for a second.
- Scrolling never changes the flick that's lined up. A swipe up or down from a slider only scrolls, and a touch on one that stops the page coasting only stops it. A tap sets a slider as the finger lifts, and a drag along it as the finger moves.
- The caption keeps room for the longest thing that it has said in the round. Where it's above the buttons, it has room for the longest news from the start. So there may be a gap under it.
- The buttons stay through the lion's visit, when Flick and Peek are unavailable, and go when the result is shown. Meanwhile the lion's report lies over the sliders, and over the close-up unless that's beside the buttons. On a phone, Skip to the result is at the report's top, well away from the buttons, and may need a scroll.

## What is proved

These are proved for every floor and every position. The proofs are about the rules and not the page, and none covers a round in which the game panics.

- **The verdict.** Mismatches, percentages, catches and stars are counted just as the rules above say. A zebra on its perfect spot is never caught. A round ends with three stars just when the whole herd is hidden well enough.
- **The inspections.** The lion waits for the last flick, and then makes exactly three, in the order above. An inspection moves nothing, and is never undone. No zebra is caught while one with more mismatches goes free. If a zebra has any mismatch, the lion aims its nose at the middle of a longest run.
- **Flicks.** A flick leaves every tile just where the game worked out that it would while you aimed. A press on the ghost leaves the aim as it was.
- **Labels.** Each zebra on the floor that a flick would move gets one, and no other zebra does. Its two figures and its tick are right, and no two labels are put at the same height.
- **Sleepers.** A sleeper starts where its gallery puts it, and is never flicked. If it isn't hidden well enough there, a round can't win three stars without moving it. The flick that the ring's mark stands for hides both zebras well enough.
- **The take-back.** In one tab, a round begins with one, using it spends it, and no flick or peek restores it. If it's unspent, it can undo the flick that has just been made, even the last, and the undoing and the second try are exact. It gives back no peek.
- **Galleries.** Every gallery, on any date, has flicks that leave the whole herd with no mismatch and win three stars, if they're all made in turn. Laying out a gallery, tracing its bands and working out a slide always come to an end, though the proof doesn't say how soon. Each date has its own random seed, and its score is kept apart from every other date's and from the tour's.
- **Scores.** A round has a score just when its last flick has been made, and that's what the lion's visit will end with if the zebras stay where they lie. A gallery keeps the better of its old score and its new one, and no other gallery's is touched, so playing again never costs a star. A saved score counts only if it's in range, and none can keep a perfect round off the record.
- **The kept round.** Its moves read back as they were written, and put every zebra exactly where it lay. A round of the tour, or of today's gallery, can be opened again after any move but the last flick. None opens in another gallery, on another date's floor, with no zebra left to flick, or with more peeks than its gallery allows.

One rule is **checked on every call**, which is that the next zebra has a clear place to start. If the room were full, the game would panic, and that's the only way that laying out a gallery's room and herd can. There are 540 places. In tests no zebra blocks over 85 of them, and no planter over 50, so the fullest gallery leaves some free.

## What is only tested

Everything else is only tested. That includes all that the page does as it draws, reads a press, saves and loads.

- **The pictures.** test/pictures.mjs compares the pixels of two boards and two close-ups with what the lion judges. It leaves out the eyes, the skirting, the corners, the planters' shadows, and a pixel or two at each change of color. It also checks that the marks show in gray, except under a name, the furniture or the lion, or right beside another mark.
- **The floor and the tiles.** Tests cover the floor's color at a point, where the 300 places are, and how tiles turn, slide and touch. A tile stops on its ghost, inside the room, and never on a planter or another tile.
- **The galleries.** The tour and a sample of dates have all their furniture, and coats whose stripes run down the body. Every day of forty years gets the right date and a different floor.
- **The sleepers.** Each start is checked, and each nudge for all 245 aims within its margins. Hundreds of hits and near misses show that a sleeper lies still until a tile reaches it. Tests also cover when its chalk and the ring's mark show.
- **The labels.** Four in a corner, at five sizes of window, are in their places and at least 19 pixels tall. They have names and roles for a screen reader, but none has been tried.
- **A round on the page.** Its figures, marks and sentences agree with the rules, and the lion's nose reaches its spot. In each gallery of the tour, the last flick is taken back and made again, and a round that's reloaded at every turn plays as one that's never left. Tests also cover a take-back after a peek or during a slide, and saving from two tabs.
- **The screen.** What's in view is tried at over 200 sizes, and at six while the lion is on its way. Staying still is tried in 13 windows, which have every layout, and swipes from the sliders in three. All of the touch is Chromium's emulation, and no real phone has been tried.

The tests play the sounds, but don't check what they sound like.

## The code

The program is in site/src, and `app` is the page.

| Part | Files |
|-|-|
| The rules, which have no state or views | `round` and `lion` have most of the claims. `progress` is a round's moves so far, and `records` the best scores. `tile`, `flick`, `contact` and `slide` move the zebras. `nudge` works out the labels and the ring's mark, and `rows` places the labels. `gesture` reads a drag on the board, and `touch` a touch on a slider. `prowl` plans the lion's walk, and `wording` has the news and the readings. |
| The galleries | `tour` and `daily` describe them, and `gallery` turns one into a puzzle. For that, `marbling` lays a `floor`, `furnishing` makes a `room` of it, and `search` finds the perfect flicks. The galleries with sleepers came from a slower search, so their flicks are written out in `tour`. |
| The state | `play` has the round, `aim` the next flick, `hunt` the lion's visit, `hints` the peeks and the chalk, and `saved` what the browser keeps. `keys` and `wheel` hear the player, and `sound` makes the noises. |
| The views | `board` draws the room from `scenery`, `herd`, `guides`, `labels` and `inspection`, with `zebra_art` and `lion_art`, and `caption` goes under it. `controls`, `slider` and `report` are the panel. `picker` and `help` are the dialogs, each on a `placard`. |
| The styles | site/layout.css has the four layouts, and says which window gets which. site/style.css has the colors and the title, and a view's own sheet is beside it. |
| The tests | A module's tests are beside it. `layout`, `steadiness`, `taking_back`, `saved_scores`, `kept_round` and `pictures` test the page as a whole. Their shared steps are in `playing`, `hands` and `helpers`. |
| The scripts, in test/ | These do what a page test can't. pictures.mjs reads pixels, coasting.mjs touches a page that's coasting, and wheel.mjs turns the wheel with Ctrl held. The last two share chromium.mjs. |

The page uses Stet's look, icons, dialog, tooltips and shortcuts. It leaves extra/data_table, since the roster is a short list with nothing to sort, and extra/zoomable and extra/gestures, since a drag on the board aims a zebra and doesn't pan or zoom. It leaves widgets/range_slider, which has two thumbs. The labels don't use widgets/floating or tooltips, which keep one box in the window, and not several apart on a board.
