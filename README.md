# Places You Could Still Land

A pilot leaves home in a borrowed glider on the day that the storks go, and will settle wherever she comes down. Twelve villages each offer her a life, which changes with what she has seen, whom she has radioed and how late she arrives. Each one that passes out of reach for good leaves a line in her memoir. A flight takes about four minutes.

It's a web page on a 2D canvas, written in Stet. Stet's pages are experimental, and this one has only been tried in Chromium.

    stet run --watch    # serves it at http://127.0.0.1:8080, with Node 22.15 or later
    stet test
    stet prove

## How to fly

The sunlit circle is all that you can still glide to. Click a swirl to climb in it, a village to land there, or open country to fly that way. Open a village in the notebook to read the life that it offers.

| Key | |
|-|-|
| C, F, ↑ | Circle, follow the storks, press on |
| ← → | Turn |
| R | The radio, whose battery lasts for three calls. Old Benedek marks every thermal on your map |
| M, H, P | Whole map, hurry, pause |

`?day=12` in the address chooses the weather. The browser remembers which lives you've lived, but not a flight that's under way.

## Its rules

**A village shown as reachable can be reached with your present height under the displayed wind.**
- Proved: a village is called in reach just when it's inside her glide circle. While she makes for it, it stays in reach and every tick costs height, and with no height left the only place in reach is the one that she's in. No step is more than 2 cm longer than her 25 m of airspeed and the wind allow.
- Only tested: that the sunlit circle, the glow, the notebook and the wind gauge show these answers, and that a click sets that course.

**An ending is mourned only once, and only when no remaining rising air could bring it back.**
- Proved: no village is mourned twice, and none is taken off the list. From the moment that one is mourned, no way of flying, through any thermals in any order, brings it into reach. Once she's down, every village but the one that she's in has been mourned exactly once, and the memoir has one line for each.
- Only tested: that mourning doesn't come late. It's compared with a model that flies every order of the thermals, and agrees to within 4 m of height.

**The memoir mentions only places that you actually saw.**
- Proved: a place counts as seen just when it has been within her sight, which is 6 km and 8 more for each kilometer of height. Every place that's filled into a line of the memoir has been seen.
- Only tested: that the prose has no place's name written into it, that the finished text names just what came within sight, and that whatever is within sight is on the screen once the view has settled.

The weather, the storks, the choice of a future, the radio, the drawing and the controls are only tested. The proofs are about calls that return, so they don't rule out a panic or an endless loop.

## What the brief left open

- A village that's lost unseen still leaves its line, but the line speaks of the life and not of the place. If she sees it later, it gets its named line instead.
- The wind is steady all afternoon. Thermals stay over their ground and die one by one, and no new ones form. Those that she doesn't know of still count as remaining.
- Landing in a village means landing on it exactly, which making for it always does if it's in reach. Anywhere else is a field, the lake or the sea, and she settles there.
- Every day starts with all twelve endings possible.

## The code

In site/src, rules/ has the flying and story/ the words, and neither has any vars or views. Start with rules/hope.stet, which decides when a place is lost. map/ paints the canvas, views/ has the markup, and game.stet holds the flight that's on the page.

It uses Stet's look, icons, dialog, shortcuts and tooltips. It leaves out toasts, because one can't be taken back, and a flight's losses would be announced over the next flight. It leaves out extra/zoomable and extra/gestures, because the view follows her height and a drag steers. The list of villages has no columns to sort or filter, so it isn't a data_table.
