# Reviews

## 2027-01-09, at 2ff9249

I played the built page in Chromium, by mouse, touch and keys, in windows from 320 by 568 to 1920 by 1080. That took in the ticket's first case with its download and shelf, double clicks, pinches, keys while the radio is open, a reload, two windows that land together, and storage that's off, nearly full or cut short. Off the page I flew 1,500 flights of random choices on random days, and 600 with nothing touched. Every village that was tried while in reach or with a way was landed in on time, and the losses always added up. I found nothing wrong in the flying or the mourning, and two bugs in the controls.

### Bugs

**1. A double click on "Fly another day" steers the new flight, and can put a village that you never chose in the memoir.**
- Input: in a window of 1280 by 800, open `?day=1`, take off, and land in Alder End. Wait two seconds, and double-click the middle of "Fly another day". Then choose Alder End by its button, and let her land.
- Right answer: the new flight starts behind the storks, and the memoir has no "meant to land". Only Alder End was chosen, and the ticket says that the memoir never says that she meant to land somewhere that you didn't choose on that flight.
- What it did: she set off for Reedwater, 67 km away, and the first paragraph ended "For a while I meant to land at a village that I never saw." The new day is random. In eight more tries she made for Reedwater seven times, and pressed on once. Left alone, she became the Ferrywoman on day 408, and came down in a field at 2:20 pm on day 4771.
- It also chose Reedwater at 1024 by 768 and 1440 by 900. At 1384 by 800 and 1920 by 1080 it sent her to a thermal far out of reach.

**2. A double click on the radio's "Back to the sky" takes her off her way.**
- Input: in a window of 1384 by 800, open `?day=1`, take off and pause. Open "Somewhere with orchards", and press "Fly there", which says that she'll be down at 2:52 pm. Press "Radio", double-click "Back to the sky", and go on.
- Right answer: she lands in Damson at 2:52 pm, as she does after a single click. README.md and "How to fly" both say that the radio doesn't take her off a way.
- What it did: the status line turned to "Pressing on.", and she came down in a field at 2:20 pm, 22 km east of Alder End. She also left her way at 1024 by 768, 1280 by 720 and 1920 by 950.

### For the owner to decide

Each was seen on day 1, and may be as you want it.

- **A click on the instruments or the status line steers her.** On that same way to Damson, one click on the clock, or on "Down at 2:52 pm", ended in a field at 2:20 pm. Neither looks like open country.
- **↓ scrolls the notebook, but ↑ doesn't scroll it back.** It presses on, even just after a click in the notebook, so reading by the arrow keys ends a way. README.md gives that key, but also says that reading the notebook doesn't leave a way.
- **A drag is harmless on a way, but ends a glide to a village that was chosen in reach.** Choose Alder End at take-off, and drag from open country: she's "Pressing on."
- **A click on the name "Alder End" doesn't choose it.** At take-off, at 1384 by 800, it flew her past the village to a field 10 km north. A click on "Keeper of the shop", just below, chooses it.
- **A reload ends a flight without asking,** as README.md says. That loses up to five minutes of play.
- **With room in storage for a memoir but not for its title, the page contradicts itself.** It says that the memoir couldn't be shelved, while the shelf counts and lists it until a reload. It then says the same of a life that's lived again, whose memoir is on the shelf. This takes storage that's full to within some 25 characters of that memoir.
- **If the stored list of titles is cut short, the shelf is empty and says nothing,** though every memoir is still stored. I could only bring this about by hand.

## 2027-01-09, a second look, at a28b719

The code is as it was for the review above, so I looked elsewhere. In Chromium I tried the edges of the map's view, the radio on small screens, drags that end off the map or under the radio, keys with modifiers, 17 odd addresses, windows from 1 by 1 to 3840 by 2160, a slowed processor, dark and forced colors, printing, 24 flights in one page, and reading a life from the shelf just after living it again. Off the page I followed the storks untouched on 3,000 days, held the status line against what then happened in 500 flights, and held the landing time that a life in reach goes by against the real one in 300. The flying and the mourning were right again. I found two small bugs in the controls, and didn't retry the two above.

### Bugs

**1. A click on open country at the edge of the view can choose a village that's off the screen, and the memoir says that she meant to land there.**
- Input: in a window of 1384 by 800, open `?day=1`, take off, pause at once, and let the view settle. Click the fields just below "Press on", at (612, 794). No mark or name shows anywhere near. Go on for a second, then choose Alder End by its button, and let her land.
- Right answer: "Pressing on.", and a memoir with no "meant to land". README.md says that a click on open country flies that way, and the ticket says that the memoir never says that she meant to land somewhere that you didn't choose.
- What it did: she set off on the way to Saint Orrin, "Down at 3:21 pm", and the first paragraph ended "For a while I meant to land at a village that I never saw."
- It did the same at 1100 by 700, at (535, 694), and at 1920 by 950, at (724, 944). The patch is some 60 pixels long, and the only hint is that the cursor turns to a hand.

**2. On a phone that's on its side, a call to Mother scrolls her answer out of sight, and a second tap can spend another call.**
- Input: on a touch screen of 844 by 390, open `?day=1`, take off and tap "Radio". It opens at its foot, so scroll up until Mother's "Call" is about 75 pixels from the top of the screen, and tap it. Half a second later, tap the same spot.
- Right answer: what she says stays in view, as it does on an upright phone, and two calls are left.
- What it did: the list jumped back to its foot, with her words and the battery's count above the top, and Old Benedek's "Call" under the finger. The second tap called him, which left one call of three. A quick double tap didn't.
- At 568 by 320, 667 by 331 and 844 by 340 none of her answer shows. At the last, the radio looks just as it did when it opened, as if no call had been made.

### For the owner to decide

- **After a click on a swirl, T makes for one that's further away, and not for the nearest.** At take-off on day 1, click the 1150 m swirl to the east: "You're 335 m too low for that thermal." Press T, and it's 512 m, and she's in a field at 2:20 pm, though the storks' thermal had 432 m to spare. README.md says that T makes for the shortest glide, and the list of keys says "Next thermal".
- **She can turn inland by herself, "Following the storks", an hour after they've gone out to sea.** Touch nothing on day 213. From 5:36 pm the status line says "Choose a village." At 6:35 pm it drops that warning for "Following the storks to rising air.", and she flies back to an earlier thermal. The like happened on 13 of 3,000 days.
- **"Land here" can give another life than the one just above the button,** as README.md says. On day 97, follow the storks until 4:15 pm, and land in Nine Points as "Signalwoman". She sees the circus on the way, and is "Keeper of lost property". It's rare: trying every five minutes behind the storks, I found it on 2 of 100 days.
- **A printed memoir is cut off.** It prints as one page, under a squashed map. The shortest flight, to Alder End, lost the last two of its eleven lines. The download is the way to keep it whole.
- **A day's link with a stray character gives a random day, and doesn't say that it was wrong.** `?day=12.`, as at the end of a sentence, gave day 66.
