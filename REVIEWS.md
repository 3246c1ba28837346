# Reviews

## 2027-01-09, at 1bff758

I played the built page in Chromium, by mouse, keys and emulated touch, and not on a real phone. These went as they should:

- The ticket's cases 1, 2, 4, 5 and 6.
- Two random rounds in each of the twelve galleries, with peeks, reloads and a take-back. Ghosts, labels, sleepers' chalk, the inspections and the saved score all agreed with where the zebras lay.
- 168,000 rounds of wild and crowded flicks, through the rules alone. No tile ended outside the room or on anything, and no slide took two seconds.
- Thirteen kept rounds that were odd, impossible or cut short, blocked storage, three time zones, keys with a dialog open or a slider in focus, and 510 sizes of window, unscrolled, while aiming.

### Bugs

**1. On a phone held sideways, "Skip to the result" takes the place of Take back as the last flick lands, and Take back goes off the screen.**

- Input: at 844 by 390, by touch, in The River Room, flick 13.9° right, 59.3%, 179° counterclockwise, and then 30.0° left, 60%, no spin. Swipe the panel up to see the whole roster, which scrolls the page 55 pixels. Flick 30.0° right, 50%, no spin. Once Zola has stopped, tap where Take back was, at (766, 181).
- Right answer: Take back is still in view, and a player who reaches for it doesn't end the round. The ticket says that it undoes "even the herd's last" flick and is "easy to reach on a phone too".
- What it did: as Zola stopped, the page scrolled itself from 55 to 151 pixels. Take back went from y = 159–203 to wholly above the window, at −97 to −53, and "Skip to the result" came to y = 160–204. The tap ended the round with one star, and the take-back couldn't be used. A player who notices has only the few seconds before the first inspection to scroll back.
- The same happened in The Foyer, and at 667 by 375 and 568 by 320. At 932 by 430 the button went off the screen, but the tap missed Skip. Unscrolled, or upright, the button stayed in view.

**2. A double tap on Take back, after the herd's last flick, loses the flick that it lines up.**

- Input: at 390 by 844, by touch, make the same three flicks without scrolling. While the lion is on its way, tap the middle of Take back twice, 0.1 to 0.6 seconds apart.
- Right answer: Zola is up with 30.0° right, 50.0% and none. The ticket says that the same flick is lined up again, "so that I can correct it by a hair".
- What it did: the direction read 69.0° left, since the second tap fell on the Direction slider, which had taken the button's place. The take-back was spent, and nothing shows the old direction or brings it back.
- The same happened at 412 by 915, 768 by 1024 and 568 by 320. At 375 by 667, Flick takes the button's place. There a second tap within 0.35 seconds was ignored, but one after 0.45 made the bad flick again, for good. A double click at 1280 by 800 did no harm.

### For the owner to decide

README.md gives each of these as a rule, and I saw each happen.

- **Should the lion wait while a take-back is left?** The ticket puts no time limit on taking back the last flick, but I had 3.7 to 5.4 seconds. The red marks are hidden for most of that time, and the button has moved: at 1280 by 800, from under the sliders to the top of the panel. Afterward it still reads "Take back (1 left)", and does nothing.
- **Should one tab be able to replace another's kept round without warning?** With four flicks made in The Thumbprint, I finished The Foyer in another tab. Reloading the first tab opened an empty Foyer, and the four flicks were gone.
- **Does a round that two tabs have open count as one, for "No round has more than one take-back"?** Flick in tab A, and open tab B. In B, take that flick back and make a better one. Peek in A, and reload B. It has lost the better flick and has "Take back (1 left)" again, which works.
- **Should a daily round outlast midnight?** It can be played on, and each flick is saved, but a reload then drops it without a word, even straight after a flick.
