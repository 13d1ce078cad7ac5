# Places You Could Still Land

This is a game about choosing a life. A pilot leaves home in a borrowed glider on the day that the storks go, and will settle wherever she comes down. Twelve villages each offer her a life, which changes with what she has seen, whom she has radioed and how late she arrives. Each one that passes out of reach for good is mourned, with a line in her memoir. A flight takes about four minutes.

It's a web page on a 2D canvas, written in Stet. Stet's pages are experimental, and this one has only been tried in Chromium.

## Your first flight

Run `stet run --watch` in this folder, with Node 22.15 or later, and open <http://127.0.0.1:8080/?day=1>.

1. Click "Take off", and press P within ten seconds to pause.
2. The notebook beside the map lists the villages. Find "Somewhere with orchards", whose row says "2 climbs, down at 2:52 pm".
3. Click that row, and then "Fly there". The map draws her way in blue, and the status line ends "Down at 2:52 pm."
4. Press P again, and watch for a minute. She flies there by herself, and the orchards turn out to be Damson.
5. Read her memoir, "Grower of plums". It says "It was 2:52 pm. The pickers were still up their ladders in Damson", and mourns the other eleven villages.

## How to fly

The sunlit circle is all that you can still glide to, and a village inside it is *in reach*. A swirl is a *thermal*, which is rising air. Click a swirl to climb in it, a village to land there, or open country to fly that way. Open a village's row to read the life that it offers.

| Key | What it does |
|-|-|
| C, F, ↑ | She circles, follows the storks, or presses on. ↑ presses on even after a click in the notebook, and doesn't scroll it. |
| ← → | She turns. |
| T | She makes for the next thermal, in order of the shortest glide. It goes on from the one that she's making for, even if you clicked it. Behind the storks, on a way or with none chosen, it starts from the shortest. |
| R | The radio opens. Its battery lasts for three calls, and Old Benedek marks every thermal on her map. |
| M, H, P | These show the whole map, hurry and pause. |

`?day=12` in the address chooses the weather, from 1 to 9999. From each take-off on, the address names the day that's being flown, and adds no step to Back.

## What's proved, and what's only tested

Stet's prover has shown that these hold for every flight:

- If you choose a village that's in reach, or whose row gives a landing time, and don't steer again, she lands in it.
- A village is mourned only once, and only when no rising air could bring it back. Unless you steer meanwhile, it's "Slipping away" or has "No way that you know of" for the ten minutes before, by her clock.
- The memoir gives the name of no place that she didn't see.

The proofs are about her flight and the memoir's words. It's only tested that the page shows, downloads and shelves them faithfully, that the quickest way is found, and what each click or key chooses, but for two rules about clicks below. No proof rules out a panic or an endless loop, in the page or in the pilots that the proofs use.

## The rules

Each subject ends with what's proved of it, or checked as the page is built or run. **Every other rule is only tested.** A *tick* is two seconds by her clock.

### Gliding

- The wind is steady all afternoon. Thermals stay over their ground and die one by one, and no new ones form.
- A thermal is on her map, and can be clicked, from when a cloud, a stork, Old Benedek or coming within 3 km shows it until it dies.
- Villages have no radius, so landing in one means landing on it exactly. Anywhere else, even a meter short, is a field, the lake or the sea, and she settles there.

It's proved that a village is called in reach just when it's inside her glide circle, with her present height and the wind. If you choose it, and don't steer again, she lands in it within a tick for each meter of her height, whomever she radios. She never flies further in a tick than her 25 m of airspeed and the wind allow, but for 2 nanometers of rounding.

### Ways

- A *way* is a chain of glides and climbs from where she is to a landing in a village. It uses only thermals that are on her map now, and needs no height to spare.
- A village has a way whenever one can be flown, and it's the one that lands her soonest, to within ten seconds. Its row says "In reach", or gives its way, or says "No way that you know of". The life that it offers goes by that landing time, or with no way by an estimate.
- Choosing a village that has a way, on the map or by "Fly there", sets her flying it by herself. She climbs each thermal to within 2 m of its top, or until it dies or the village is in reach. If she's in a thermal already, she finishes that climb first, which counts as one and costs her no time.
- She keeps to her way though a quicker one comes to light, and the row goes on giving hers, with the climbs that are left. Choosing the village again takes the quickest from there.
- The map draws her way and, more faintly, the opened village's, both under the marks and the heights. The status line says what she's doing and when she'll be down, and names no village that she hasn't seen.

It's proved that if you choose a way and don't steer again, she's down in its village at the very tick that was worked out for its row, whomever she radios. Choosing it again may land her sooner, and never later. Every climb that's left, in her way or an offered one, is in a living thermal on her map, though which ones she has come near is only tested. These proofs rest on a check at each take-off, that no two thermals stand in the same place.

### Losing a village

- A village is *open* until it's mourned. Thermals that aren't on her map still keep it open, so it can be open with no way. After a call to Old Benedek, every open village is in reach or has a way, but for the rounding below.
- Every day starts with all twelve endings possible, though some may need a thermal that only Old Benedek or the storks would show her.
- A village that's in reach or has a way is "Slipping away" just when, if you touched nothing, it would have neither in ten minutes by the clock. If she'd be down by then, that goes for all but the village that she'd be in. Its row says so, and its mark has an hourglass. The warning follows your steering at once, even in a pause, and leaves nothing in the memoir.
- The top of the notebook counts the villages that are open, those of them that are slipping away, and those that are gone. The last count leads to "Gone for good".
- The status line never holds out a mourned village. She can still make for one, and is told that it's lost.

It's proved that no village is mourned twice or taken off the list, and that no flying brings a mourned one into reach. Once she's down, every village but the one that she's in has been mourned, and has its own line in the memoir. Unless you steer meanwhile, a village is slipping away, or out of reach with no way, for all ten minutes before it's mourned, whomever she radios.

It's also proved that mourning isn't late. A pilot who knows every thermal can bring any open village into reach, though where nanometers of rounding decide her next glide she may need 4 m more height. From take-off she needs none for any of the twelve. That rests on a check as each day is drawn, that nothing is lost at take-off, and that rounding decides no glide from there or from a thermal. Weather that fails is drawn again. It's only tested that every day can be drawn, and that choosing thermals and a village can make those flights.

### Steering

- Her course changes only when you choose a village or a thermal, circle, follow the storks or press on. Any such steering leaves a way at once, but for choosing its village again. The radio, hovering, pausing, hurrying and reading the notebook aren't steering, and no time passes in a pause.
- A press on open country is pressing on, so a drag that starts there ends a glide to a village. Only a way is safe from a drag: there a press counts only once it's let go without having been dragged. A drag ends when it's let go, even over the instruments or the status line.
- The page never presses its own buttons, or replaces a flight by itself.

It's proved that only those five choices change her course, and the compiler checks that only the map, the keys and the views that hold the buttons can make them. It's checked on every call that the browser is handling an event, so that no timer or task can steer her, and it's proved that no choice skips this check.

### The map and the radio

- Any of the words at a village choose it, in both views: its name, its life, or "Somewhere with orchards". The cursor is a hand there. A click right on a swirl or a village outranks the words, and the words outrank a near miss.
- A village or a swirl can be chosen, even by a near miss, only while some of it or of its words shows. What's off the screen, or under the instruments, the status line or a button, doesn't show. A swirl's cloud and its height count as part of it. A village's glow and its hourglass don't, and nor does a sliver of 3 pixels or so at a mark's edge.
- A press that starts on the instruments or the status line does nothing, and a fingertip that overlaps the status line is on it. The country beside them is the map, and a click goes through a passing notice.
- If the first half of a double click or tap wasn't on the map, the map ignores the second. That's any press within half a second and 30 pixels of the first. Any other press works at once.
- The storks give way to the glider, and pass under her circle and the thermals' heights. A wide view shows fewer of them.

These two hold in any window from 320 by 568 or 568 by 320 up:

- Once either view has settled, no instrument or control covers a village in reach or a place within sight. A passing notice may.
- The radio opens at its top, with the battery's count in view. After a call you can read the whole answer without scrolling, and no other "Call" is where you pressed.

It's proved that whatever a click chooses has an outline that reaches into an open part of the canvas, and that of those a clicked picture comes first, and then clicked words. It's only tested that the outlines fit the paint, and that the open parts are those that nothing covers.

### The memoir

- It names just the places that she saw, and tells each sighting in words that are true from afar. A village that's lost unseen still leaves its line, which speaks of the life and not of the place. If she sees it later, it gets its named line instead, so you may read both, though the memoir has just one.
- If she lands in a village, it tells the life that's offered as she touches down. That can differ from the one that you chose, as when she sees a sight meanwhile.
- If she made for one village on this flight and settled anywhere else, the first paragraph ends "For a while I meant to land at Damson." If she never saw it, that's "at a village that I never saw." The memoir says so once at most, of the last village that she made for and didn't settle in. That village keeps its line under "Places I could have landed".
- She makes for a village when it's chosen, on the map or by its button, whether it's in reach, has a way, has none or is gone for good. Opening its row isn't choosing it. A choice counts once she has flown a tick on it, so one that's undone within the same pause doesn't.

It's proved that a place counts as seen just when it has been within her sight, which is 6 km and 8 more for each kilometer of height. No other place's name is in the memoir or in the file that she keeps. A title names no place, and depends on a sight only if she saw it. The tales are too long for the prover, so the build reads them with proved code. This goes by whole names as they're spelled, so a loose mention, such as "The Circus", is left to tests.

It's also proved that the life is that village's as she touches down, though how the hour and the calls choose its sentences is only tested. A flight is proved to start with nothing meant, and a village to count just when it has been chosen and flown for. The first paragraph is proved to end with the right sentence if there is one, and to say "meant to land" in no other line.

### The shelf

- On landing, the memoir goes on the shelf with its day. The browser keeps the latest for each of the 27 lives. It reads word for word as it did when she landed, and only living that life again replaces it.
- Each title opens its memoir, with its day and the same download. Reading one changes neither the shelf nor the day.
- A title that was saved before the shelf kept memoirs still counts, and says that its memoir wasn't kept until she lives that life again.
- If storage is full, the page says that the memoir couldn't be shelved, and none that's already there is lost. The memoir can still be downloaded.

The compiler checks that storage is written only as a memoir is shelved, after a landing. It's proved that storing a memoir writes under its own title, and no other.

## Known limits

- A reload ends a flight, without warning.
- Printing the page can cut a memoir off, so print the download.
- A link with a stray character, such as `?day=12.`, gives a random day without saying so.
- On a few days, such as day 213, she turns inland by herself, "Following the storks", an hour after they've gone out to sea.
- If storage has room for a memoir but not for its title, the page says that it couldn't be shelved, though the shelf lists it until a reload. It then says the same of a life that's lived again, whose memoir is shelved.
- If the stored list of titles is cut short, the shelf is empty and says nothing, though every memoir is still stored.

## The code

Run `stet test`, which needs Chromium, and `stet prove`. After a change to the weather or the flying, also run slow/every-day.sh, which flies to every village on all 9,999 days.

In site/src, app.stet lays out the page and says what may steer her or write to the shelf, and game.stet holds the flight. Neither rules/ nor story/ has any vars or views.

- **rules/** has the flying, with positions in whole nanometers and the wind in centimeters a tick. Start with flight.stet, which turns her choices into moves. day.stet draws the weather, and charting.stet puts thermals on her map. hope.stet decides when a place is lost, and best_pilot.stet shows that it's never late. wayfinder.stet finds the ways, and timetable.stet flies them. outlook.stet says what's slipping away, by foresight.stet.
- **story/** has the words. tales.stet has the lives, memoir.stet puts the memoir together, and figures.stet words the times, winds and distances.
- **map/** paints the canvas, starting from scene.stet. clearing.stet keeps the places out from under the controls, and pointing.stet says which mark a click chooses. room.stet has the room that each mark takes, which has to follow its picture's size.
- **views/** has the markup. chart.stet runs the painting, stage.stet measures the page, and presses.stet follows the pointer.

A file's tests are beside it, and helpers/ has what they share. Keep the spec functions, the slow models, the pilot in rules/navigator.tests, and the tests' own figures for sight and for the marks' sizes apart from the code that they check.

The page uses Stet's look, icons, dialog, shortcuts and tooltips. It leaves out toasts, because one can't be taken back, and a flight's losses would be announced over the next flight. It leaves out extra/zoomable and extra/gestures, because the view follows her height and a drag steers. The list of villages has no columns to sort or filter, so it isn't a data_table.
