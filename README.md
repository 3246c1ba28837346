# Hide the Zebra

A lion is about to inspect a gallery whose floor flows with black and white bands. Flick each zebra tile so that it stops with its stripes carrying on the floor's, and then watch the lion try to find it. There's a tour of eight galleries, and a new one every day.

It's a web page of HTML and SVG, written in Stet. Stet's pages are experimental, and this one has been tried only in Chromium.

    stet run --watch    # serves it at http://127.0.0.1:8080, with Node 22.15 or later
    stet test           # some of the tests need Chromium
    stet prove
    stet release        # writes the site to site/dist

## How to play

- **Drag the gold ghost** to set the direction and the strength, and **turn its ring** or the mouse's wheel to set the spin. The close-up shows what the lion would see. Then press **Flick**.
- Or **pull the zebra back** and let go, to flick it at once. Escape calls a drag off.
- The sliders work too, and so do the keys: the arrows aim, Q and E spin, F flicks and P peeks. Shift takes larger steps.
- A zebra can nudge an earlier one into hiding, or out of it. Tiles bounce off walls and planters, and slide under benches.
- When the herd is down, the lion makes three inspections. Each one that finds a zebra hidden well enough earns a star.

## The rules

The lion looks at 300 evenly spaced places along a zebra's outline. A place is a mismatch if it isn't under a bench, and the coat there isn't the color of the floor. A zebra is caught if it's inspected, and less of its outline is hidden than the gallery asks for.

**Proved**, for every floor and every position, in calls that return:

- The lion counts a place as a mismatch just when that paragraph says so.
- A zebra that lies where its coat was copied from has no mismatch, and is never caught.
- The lion doesn't start until every zebra has been flicked. It then always has another inspection to make until it has made three, and never makes a fourth.
- Each inspection is of a different zebra, and no unchecked zebra has more mismatches. No zebra is caught while one with more mismatches goes free.
- Noting a new score never lowers the stars that are recorded for any gallery.

**Only tested:**

- The floor and the coats that are drawn have the colors that the lion goes by, and the 300 places are evenly spaced.
- Each perfect spot can be reached by a flick, if the earlier zebras are in theirs. That's tried for the whole tour and for a sample of dates. A zebra that stops somewhere else can block the way.
- A tile stops where its ghost was. Tiles come to rest inside the room, and never on a planter or on each other.
- The page plays the lion's three inspections out in order, and its figures, stars and sentences agree with the round.
- Dragging, touch, the keys, interruptions, saving, and the layout at five sizes of screen.

The tests play the sounds, but don't check what they sound like.

## What the brief left open

- A herd has three to five zebras, so in a larger one the best hidden are never inspected. A tie goes to the zebra that was flicked first.
- The lion walks to the middle of the worst zebra's longest run of mismatches. It makes its three inspections even if there's nothing to see.
- The ghost shows a flick's exact outcome, bumps and all, so the skill is in finding a place and a way to it. The first gallery chalks each perfect spot, the others allow a few peeks, and in the last the ghost has no stripes.
- If a zebra stops on the starting spot, the next one starts at the nearest clear place.
- Every gallery is open from the start. The browser keeps the best score in each, and whether the sound is on, but not a round that's half played. A visit begins at the first gallery that has no star.

## The code

It's all in site/src.

| Part | Files |
|-|-|
| The rules, which have no state or views | `round` and `lion` have the claims, with `records`. `floor`, `marbling`, `room` and `gallery` make the puzzles, and `tile`, `flick`, `contact` and `slide` move the zebras. `gesture` reads a drag, and `prowl` plans the lion's walk |
| The state | `play` has the round, `aim` the next flick, `hunt` the lion's visit, `hints` the peeks, and `saved` what the browser keeps |
| The views | `app` is the page. `board` draws the room from `scenery`, `herd`, `guides` and `inspection`, and `controls` and `report` are the panel |

The page uses Stet's look, icons, dialog, tooltips and shortcuts. It leaves extra/data_table, since the roster is a short list with nothing to sort, and extra/zoomable and extra/gestures, since a drag on the board aims a zebra and doesn't pan or zoom.
