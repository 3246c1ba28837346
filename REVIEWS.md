# Reviews

The ticket "Keep the page still under my thumb" has since had the four bugs below fixed, and the swipe that changed the aim. It left the other questions' rules as they were.

## 2027-01-09, at 1bff758

I played the built page in Chromium, by mouse, keys and emulated touch, and not on a real phone. These went as they should:

- The ticket's cases 1, 2, 4, 5 and 6.
- Two random rounds in each of the twelve galleries, with peeks, reloads and a take-back. Ghosts, labels, sleepers' chalk, the inspections and the saved score all agreed with where the zebras lay.
- 168,000 rounds of wild and crowded flicks, through the rules alone. No tile ended outside the room or on anything, and no slide took two seconds.
- Thirteen kept rounds that were odd, impossible or cut short, blocked storage, three time zones, keys with a dialog open or a slider in focus, and 510 sizes of window, unscrolled, while aiming.

### Bugs

**1. On a phone held sideways, "Skip to the result" takes the place of Take back as the last flick lands, and Take back goes off the screen.**

- Input: at 844 by 390, by touch, in The River Room, flick 13.9° right, 59.3%, 179° counterclockwise, and then 30.0° left, 60%, no spin. Swipe the panel up to see the whole roster, which scrolls the page 55 pixels. Flick 30.0° right, 50%, no spin. Once Zola has stopped, tap where Take back was, at (766, 181).
- Right answer: Take back is still in view, and a player who reaches for it doesn't end the round. The ticket says that it undoes "even the herd's last" flick and is "easy to reach on a phone too".
- What it did: as Zola stopped, the page scrolled itself from 55 to 151 pixels. Take back went from y = 159–203 to wholly above the window, at −97 to −53, and "Skip to the result" came to y = 160–204. The tap ended the round with one star, and the take-back couldn't be used. A player who notices has only the few seconds before the first inspection to scroll back.
- The same happened in The Foyer, and at 667 by 375 and 568 by 320. At 932 by 430 the button went off the screen, but the tap missed Skip. Unscrolled, or upright, the button stayed in view.

**2. A double tap on Take back, after the herd's last flick, loses the flick that it lines up.**

- Input: at 390 by 844, by touch, make the same three flicks without scrolling. While the lion is on its way, tap the middle of Take back twice, 0.1 to 0.6 seconds apart.
- Right answer: Zola is up with 30.0° right, 50.0% and none. The ticket says that the same flick is lined up again, "so that I can correct it by a hair".
- What it did: the direction read 69.0° left, since the second tap fell on the Direction slider, which had taken the button's place. The take-back was spent, and nothing shows the old direction or brings it back.
- The same happened at 412 by 915, 768 by 1024 and 568 by 320. At 375 by 667, Flick takes the button's place. There a second tap within 0.35 seconds was ignored, but one after 0.45 made the bad flick again, for good. A double click at 1280 by 800 did no harm.

### For the owner to decide

README.md gives each of these as a rule, and I saw each happen.

- **Should the lion wait while a take-back is left?** The ticket puts no time limit on taking back the last flick, but I had 3.7 to 5.4 seconds. The red marks are hidden for most of that time, and the button has moved: at 1280 by 800, from under the sliders to the top of the panel. Afterward it still reads "Take back (1 left)", and does nothing.
- **Should one tab be able to replace another's kept round without warning?** With four flicks made in The Thumbprint, I finished The Foyer in another tab. Reloading the first tab opened an empty Foyer, and the four flicks were gone.
- **Does a round that two tabs have open count as one, for "No round has more than one take-back"?** Flick in tab A, and open tab B. In B, take that flick back and make a better one. Peek in A, and reload B. It has lost the better flick and has "Take back (1 left)" again, which works.
- **Should a daily round outlast midnight?** It can be played on, and each flick is saved, but a reload then drops it without a word, even straight after a flick.

## 2027-01-09, a second review, at ff956ec

The program is the same as above, so I looked where that review didn't: at drags on a page that has been scrolled, and at other dates and settings. I used the built page in Chromium, by mouse, keys and emulated touch, and no real phone or screen reader. These went as they should:

- Today's Exhibition on 60 dates, among them a year's end, a leap day, 2038 and 2100. Dragging each ghost to where its coat was copied from, and spinning it by key, saved three stars and 100% under the right date.
- Caps Lock, Ctrl and Command, a held Enter on Flick, Tab to Take back after the last flick, and the help left open while the lion finishes.
- Leaving the page and coming Back after another tab has scored, turning the phone during a pull, and full storage.
- Double presses on Skip, Try again and Next gallery at five sizes, none of which cost a flick, a peek or a score. At ten desktop sizes, the middle of Take back never became Skip.
- Forced colors, forced dark mode, and a crowded floor on a processor that's six times slower.

### Bugs

**1. On a phone that's scrolled down to the roster, pulling the zebra back shakes the board, and flicks the wrong way or not at all.**

- Input: at 360 by 780, by touch, open The Dormitory. Swipe up to the end of the page, which scrolls it 60 pixels and leaves the whole board in view. Put a finger on the middle of the waiting zebra, slide it steadily 21 pixels right and 23 down, and let go.
- Right answer: the board stays still, and Ziggy is flicked 42.4° left at 67.0%, toward the sleeper, as that same pull does on the unscrolled page. README.md says "pull the zebra back and let go, to flick it at once".
- What it did: the board jumped 19 pixels down and up under the finger, 9 times in the pull's 12 moves. The aim swung from side to side with it: 42.4° left, 21.6° right, 42.4° left, 42.9° right, and so on. Letting go flicked Ziggy 79.2° left at 46.0%, which missed the sleeper.
- A pull straight down of 30 pixels flicked at 23.7%, in place of 64.6%. One of 22 pixels, made a pixel at a time, flicked nothing.
- The board also jumped at 375 by 667, 390 by 750 and 844 by 390, and in The Night Nursery after a peek for its first zebra. With a mouse at 683 by 328, which is a laptop zoomed to 200%, the first pull above went 72.3° left. The board stayed still for the first flick in The Foyer, The River Room and Midnight, and at 667 by 375 and 568 by 320.

**2. On the smallest phone held sideways, a counterclockwise spin pushes the foot of Take back off the screen.** This is slight, since the button can still be read and pressed.

- Input: at 568 by 320, in The River Room, line up 13.9° right, 59.3%, 179° counterclockwise.
- Right answer: all of Take back is in view, as it is with no spin. README.md promises that "while the player aims" in any window of at least 568 by 320.
- What it did: the button went from y = 266–310 to 284–328, so 8 of its 44 pixels were below the window. The same happened at 600 and 640 wide, but not at 667.

### For the owner to decide

I saw each of these happen.

- **Should a swipe that scrolls the page be able to change the aim?** At 390 by 750, in The River Room, flick 13.9° right, 59.3%, 179° counterclockwise, and take it back. Swipe straight up from (305, 621), on the Direction slider, to see the roster. The page scrolls, the direction becomes 56.7° right, and nothing brings the lined-up flick back. A plain slider does the same in Chromium, but here the three sliders span the screen where a thumb scrolls.
- **Is 5 pixels enough of a pull to flick?** At 375 by 667, with that flick lined up, a touch on the waiting zebra that slipped 5 pixels down flicked it straight ahead at 10.3%. A take-back lines up the slip, and not the aim that it replaced.
- **Should the flick that a take-back lines up outlast a reload?** README.md says that the aim isn't kept. After a reload the caption still says "Zuri's flick was taken back." and the take-back is still spent, but the sliders read straight ahead, 30.0% and none.
- **Should Start over ask first, or be undoable?** README.md says that it doesn't ask. On a phone it's an icon with no words, and touches the Galleries button. One tap lost four flicks in The Thumbprint, and neither Take back nor a reload brought them back.
