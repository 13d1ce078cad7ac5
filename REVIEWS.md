# Reviews

## 2027-01-09, at 2ff9249

I played the built page in Chromium, by mouse, touch and keys, in windows from 320 by 568 to 1920 by 1080. That took in the ticket's first case with its download and shelf, double clicks, pinches, keys while the radio is open, a reload, two windows that land together, and storage that's off, nearly full or cut short. Off the page I flew 1,500 flights of random choices on random days, and 600 with nothing touched. Every village that was tried while in reach or with a way was landed in on time, and the losses always added up. I found nothing wrong in the flying or the mourning, and two bugs in the controls.

### Bugs

**1. A double click on "Fly another day" steers the new flight, and can put a village that you never chose in the memoir.**
- Input: in a window of 1280 by 800, open `?day=1`, take off, and land in Alder End. Wait two seconds, and double-click the middle of "Fly another day". Then choose Alder End by its button, and let her land.
- Right answer: the new flight starts behind the storks, and the memoir has no "meant to land". Only Alder End was chosen, and the ticket says that the memoir never says that she meant to land somewhere that you didn't choose on that flight.
- What it did: she set off for Reedwater, 67 km away, and the first paragraph ended "For a while I meant to land at a village that I never saw." The new day is random. In eight more tries she made for Reedwater seven times, and pressed on once. Left alone, she became the Ferrywoman on day 408, and came down in a field at 2:20 pm on day 4771.
- It also chose Reedwater at 1024 by 768 and 1440 by 900. At 1384 by 800 and 1920 by 1080 it sent her to a thermal far out of reach.

**2. A double click on the radio's "Back to the sky" takes her off her way.**
- Input: in a window of 1384 by 800, open `?day=1`, take off and pause. Open "Somewhere with orchards", and press "Fly there", which says that she'll be down at 2:52 pm. Press "Radio", double-click "Back to the sky", and go on.
- Right answer: she lands in Damson at 2:52 pm, as she does after a single click. README.md and "How to fly" both say that the radio doesn't take her off a way.
- What it did: the status line turned to "Pressing on.", and she came down in a field at 2:20 pm, 22 km east of Alder End. She also left her way at 1024 by 768, 1280 by 720 and 1920 by 950.

### For the owner to decide

Each was seen on day 1, and may be as you want it.

- **A click on the instruments or the status line steers her.** On that same way to Damson, one click on the clock, or on "Down at 2:52 pm", ended in a field at 2:20 pm. Neither looks like open country.
- **↓ scrolls the notebook, but ↑ doesn't scroll it back.** It presses on, even just after a click in the notebook, so reading by the arrow keys ends a way. README.md gives that key, but also says that reading the notebook doesn't leave a way.
- **A drag is harmless on a way, but ends a glide to a village that was chosen in reach.** Choose Alder End at take-off, and drag from open country: she's "Pressing on."
- **A click on the name "Alder End" doesn't choose it.** At take-off, at 1384 by 800, it flew her past the village to a field 10 km north. A click on "Keeper of the shop", just below, chooses it.
- **A reload ends a flight without asking,** as README.md says. That loses up to five minutes of play.
- **With room in storage for a memoir but not for its title, the page contradicts itself.** It says that the memoir couldn't be shelved, while the shelf counts and lists it until a reload. It then says the same of a life that's lived again, whose memoir is on the shelf. This takes storage that's full to within some 25 characters of that memoir.
- **If the stored list of titles is cut short, the shelf is empty and says nothing,** though every memoir is still stored. I could only bring this about by hand.
