# Places You Could Still Land

A pilot leaves home in a borrowed glider on the day that the storks go, and will settle wherever she comes down. Twelve villages each offer her a life, which changes with what she has seen, whom she has radioed and how late she arrives. Each one that passes out of reach for good leaves a line in her memoir. A flight takes about four minutes.

It's a web page on a 2D canvas, written in Stet. Stet's pages are experimental, and this one has only been tried in Chromium.

    stet run --watch    # serves it at http://127.0.0.1:8080, with Node 22.15 or later
    stet test
    stet prove

## How to fly

The sunlit circle is all that you can still glide to. Click a swirl to climb in it, a village to land there, or open country to fly that way. If a village is too far to glide to and she knows a way there by the thermals, she flies it by herself. Open a village in the notebook to read the life that it offers.

| Key | |
|-|-|
| C, F, ↑ | Circle, follow the storks, press on. ↑ presses on even after a click in the notebook, and doesn't scroll it |
| ← → | Turn |
| T | Make for the next thermal, in order of the shortest glide. It goes on from whichever thermal she's making for, even one that you clicked. Behind the storks, on a way or with none chosen, it starts from the shortest |
| R | The radio, whose battery lasts for three calls. Old Benedek marks every thermal on your map |
| M, H, P | Whole map, hurry, pause |

`?day=12` in the address chooses the weather. From each take-off on, the address names the day that's being flown, and adds no step to Back.

## Clicks on the map

- Any of the words at a village choose it, in both views: its name, its life, or "Somewhere with orchards". The cursor is a hand there. A click right on a swirl or a village outranks the words, and the words outrank a near miss.
- A village or a swirl can be chosen on the map, even by a near miss, only while some of it or of its words shows. What's off the screen, or under the instruments, the status line or a button, doesn't show. A swirl's cloud and its height count as part of it. A village's glow and its hourglass don't, and nor does a sliver of 3 pixels or so at a mark's edge.
- If the first half of a double click or tap wasn't on the map, the map ignores the second. That's any press within half a second and 30 pixels of the first. Any other press works at once.
- A press that starts on the instruments or the status line does nothing, and a fingertip that overlaps the status line is on it. The country beside them is the map, and a click goes through a passing notice. A drag that starts on the map ends when it's let go, even over them.

## The radio

- It opens at its top, with the battery's count in view.
- After a call the whole answer is in view, and no other "Call" is where you pressed. That goes for any window from 320 by 568 or 568 by 320 up.

## Ways

- A way is a chain of glides and climbs from where she is to a landing in a village. It uses only thermals that are on her map now, and needs no height to spare. A thermal that she has felt stays on her map until it dies.
- A village's way is the one that lands her soonest, to within ten seconds. Its row says "In reach", or gives its way, as "2 climbs, down at 2:52 pm", or says "No way that you know of". The life that it offers goes by that landing time, or with no way by an estimate.
- A village can be open with no way. After a call to Old Benedek every open village is in reach or has one, but for the rounding below.
- Choosing a village that has a way, on the map or by "Fly there", sets her on it. She climbs each thermal to within 2 m of its top, or until it dies or the village is in reach, and then goes on by herself, and lands.
- She keeps to her way though a quicker one comes to light, and the row goes on giving hers, with the climbs that are left. Choosing the village again takes the quickest from there.
- Any other steering leaves the way at once. The radio, pausing, hurrying, dragging and reading the notebook don't. So while she's on a way, a press on the map counts only once it's let go without having been dragged.
- The map draws the way that she's flying and, more faintly, the opened village's. Both go under the marks and the heights, so neither hides one. The status line says what she's doing and when she'll be down, and names no village that she hasn't seen.
- A village that's in reach or has a way is "Slipping away" just when, if you touched nothing, it would have neither in ten minutes by the clock. If she'd be down by then, that goes for all but the village that she'd be in. Its row says so, and its mark has an hourglass. The warning follows your steering at once, even in a pause, and leaves nothing in the memoir.
- The top of the notebook counts the villages that are open, those of them that are slipping away, and those that are gone. The last count leads to "Gone for good".

## Where she meant to land

- If she made for one village and settled anywhere else, the memoir's first paragraph ends "For a while I meant to land at Damson." That village keeps its line under "Places I could have landed".
- She makes for a village when it's chosen, on the map or by its button, whether it's in reach, has a way, has none or is gone for good. Opening its row isn't choosing it.
- A choice counts once she has flown on it, however briefly, so one that's undone within the same pause doesn't. Each flight starts with nothing meant.
- Of several, the sentence is about the last, leaving aside the one that she settled in. If that leaves none, there's no sentence.
- A village can be chosen unseen, but the memoir mentions only places that she saw. So if she still hasn't seen it when she lands, the sentence is "For a while I meant to land at a village that I never saw."

## The shelf

- On landing, the memoir goes on the shelf with its day. The browser keeps the latest for each of the 27 lives.
- Each title opens its memoir, with its day and the same download. Reading one changes neither the shelf nor the day.
- The download is the way to print a memoir whole. Printing the page can cut it off.
- A title that was saved before the shelf kept memoirs still counts, and says that its memoir wasn't kept until she lives that life again.
- If storage is full, the page says that the memoir couldn't be shelved, and none that's already there is lost. The memoir can still be downloaded.

## Its rules

Time passes in ticks, each of which is two seconds by her clock. Three gaps go for every rule:
- The proofs are about her flight and the memoir's words. That the map, the instruments, the notebook, the status line, the download and the shelf show them is only tested.
- The proofs start once a click or a key has been taken for a choice. Which ones are is only tested, and so is what they choose, but for the rules about clicks below.
- The proofs don't rule out a panic or an endless loop, in the page or in the pilots that they use.

**A village shown as reachable can be reached with your present height under the displayed wind.**
- Proved: a village is called in reach just when it's inside her glide circle. If you choose one that is, and don't steer again, she lands in it, whomever she radios on the way. That takes at most a tick for each meter of her height. She never flies further in a tick than her 25 m of airspeed and the wind allow, but for 2 nanometers of rounding.
- Proved: nothing changes her course but choosing a village or a thermal, circling, following the storks or pressing on. A press on open country is pressing on, so a drag that starts there ends her glide to the village. Only a way is safe from a drag.
- Checked by the compiler: only the map, the keys and the views that hold the buttons can make those choices.
- Checked on every call: that a choice is made while the browser is handling an event, so that no timer or task can steer her. It's proved that no choice skips this check.
- Only tested: that hovering, pausing, hurrying and the like aren't taken for steering, and that the page never presses its own buttons or replaces a flight by itself. Those tests fly final glides through most of day 1's afternoon.

**If you choose a village that shows a way and then touch nothing, she lands there at the time shown.**
- Proved: she's down in that village at the very tick that was worked out for its row, whomever she radios on the way. If she was on that way already, choosing it again may land her sooner, and never later.
- Checked at each take-off: that no two thermals stand in the same place, which the proofs about ways rest on.
- Only tested: that a way is found whenever there is one, that it's the quickest to within ten seconds, and how high she climbs. That's against a model that flies every order of the thermals in 1,500 small skies.
- Only tested: that a drag doesn't take her off a way, and that Old Benedek leaves no open village without one. The latter is tried at every tick of 12 flights, and from take-off on each of the 9,999 days.

**A way never uses a thermal that isn't on her map.**
- Proved: every climb that's left, in the way that she's flying and in each one that's offered, is in a thermal that's still alive, and that a cloud, the storks, Old Benedek or feel has shown her.
- Only tested: which thermals she has felt.

**Unless you steer meanwhile, a village says "Slipping away" or "No way that you know of" for all ten minutes before it's mourned.**
- Proved: at any moment of any flight, a village that would be mourned within ten minutes is slipping away, or is out of reach with no way, whomever she radios meanwhile.
- Only tested: that there are no false warnings, and that a village is also warned of when it would lose its way but stay open. That's against really flying on for ten minutes, in 60 flights.

**An ending is mourned only once, and only when no remaining rising air could bring it back.**
- Proved: no village is mourned twice, and none is taken off the list. From the moment that one is mourned, no way of flying, through any thermals in any order, brings it into reach. Once she's down, every village but the one that she's in has been mourned exactly once, and the memoir has that village's own line for each.
- Proved: mourning isn't late. Until a village is mourned, a pilot who knows every thermal, even those that aren't on your map, can still bring it into reach. Where nanometers of rounding decide her next glide, she may need 4 m more height.
- Proved: every day starts with all twelve endings possible, in that this pilot can fly from take-off to each, with no extra height.
- Checked as each day is drawn: that nothing is lost at take-off, and that rounding decides no glide from there or from a thermal. The last two proofs rest on that, and weather that fails is drawn again.
- Only tested: that those flights can be made by choosing thermals and a village, and that the status line holds out no village that's been mourned. A second pilot, who knows every thermal but doesn't use the code that mourns, lands in each village from one tick before it's mourned, in 16 flights. She also lands in all twelve from take-off on each of the 9,999 days.

**The memoir mentions only places that you actually saw.**
- Proved: a place counts as seen just when it has been within her sight, which is 6 km and 8 more for each kilometer of height. No other place's name is anywhere in the memoir or in the file that she keeps. A title names no place at all, and a village's title depends on a sight only if she saw it. The tales are too long for the prover to read, so the build reads them with proved code, and the proof fails if that finds a name.
- Only tested: that the places she did see are named, and that each sighting is told in words that are true from afar. The proof goes by whole names as they're spelled, so a loose mention, such as "The Circus", is left to tests too.

**The memoir never says that she meant to land somewhere that you didn't choose on that flight, or in the village where she settled.**
- Proved: a flight starts with nothing meant. A village counts just when it has been chosen and she has then flown a tick bound for it. The first paragraph's last line is about the last such village that she didn't settle in, and names it just if she saw it.
- Only tested: that no time passes in a pause, and that flying again starts a new flight.

**It says where she meant to land once at most.**
- Proved: just one line of the first paragraph has the words "meant to land" if there's such a village, and otherwise none has.
- Only tested: that the rest of the memoir doesn't have them, by reading every tale, and the memoirs of 150 flights.

**The map never steers her for a press that began on the instruments or the status line, or a double click that began off it.**
- Only tested: by mouse and by finger, at each edge of both in three windows, and on each side of half a second and of 30 pixels.

**A click on the map never chooses a village or a swirl of which nothing shows.**
- Proved: whatever a click chooses has an outline that reaches into an open part of the canvas. Of those that do, one whose picture was clicked comes first, and then one whose words were.
- Only tested: that the outlines fit what's painted, that the open parts are those that nothing lies over, and that a near miss counts. That's by clicking the ends of the painted words, and all round the marks that are hidden in twelve views.

**When you make a call, you can read the answer without scrolling.**
- Only tested: for all five callers in the two smallest windows, and for the first two in three more, with the button at the radio's top and at its foot.

**Once the view has settled, no instrument or control covers a village in reach or a place within sight.** That goes for both views, in any window from 320 by 568 or 568 by 320 up. A passing notice may still lie over one.
- Only tested: against the real instruments, status line and buttons in ten windows, from all over the map, and against drawn layouts.

**A shelved memoir reads word for word as it did when she landed, and only living that life again replaces it.**
- Checked by the compiler: storage is written only as a memoir is shelved, after a landing.
- Proved: storing a memoir writes under its own title, and no other.
- Only tested: that its words, its day and its file come back as they were, after a reload, with storage full and from two tabs. The shelf keeps the finished words, and never writes them afresh.

**If she lands in a village, the memoir tells the life that it offers as she touches down.**
- Proved: it's that village's life, as it stands at that tick. It can differ from the life that the notebook offered when you chose it, as when she sees a sight on the way.
- Only tested: how the hour and the calls choose its sentences.

The rest of the weather, the storks, the radio, the address, the drawing and the controls are only tested. So is that each of the 9,999 days can be drawn. The tests of all those days are in slow/every-day.sh, which takes a few minutes and is run by hand.

## What the brief left open

- A village that's lost unseen still leaves its line, but the line speaks of the life and not of the place. If she sees it later, it gets its named line instead, so the player may read both, though the memoir has just one.
- The wind is steady all afternoon. Thermals stay over their ground and die one by one, and no new ones form. Those that aren't on her map still keep a village open, so "No way that you know of" doesn't mean that there's none. She can't click such a thermal until a stork, Old Benedek or coming within 3 km shows it.
- Villages have no radius. Landing in one means landing on it exactly, which making for it always does if it's in reach. Anywhere else, even a meter short, is a field, the lake or the sea, and she settles there.
- The storks give way to the glider, and pass under her circle and the thermals' heights. A wide view shows fewer of them.
- A reload ends a flight, without warning.
- If she's in a thermal when a way is chosen, she finishes that climb first, and it counts as one. It costs her no time.
- She can still make for a village that's been mourned, and is told that it's lost.
- Every day starts with all twelve endings possible, though some may need a thermal that only Old Benedek or the storks would show her.

## The code

In site/src, rules/ has the flying and story/ the words, and neither has any vars or views. Start with rules/hope.stet, which decides when a place is lost, and rules/best_pilot.stet, which shows that it's never late. rules/wayfinder.stet finds the ways that the notebook offers, rules/timetable.stet flies them, and rules/outlook.stet says which are slipping away. Positions are in whole nanometers, and the wind is in centimeters a tick. map/ paints the canvas, map/clearing.stet keeps the places out from under the controls, and map/pointing.stet says what a click chooses. views/ has the markup, and game.stet holds the flight that's on the page.

It uses Stet's look, icons, dialog, shortcuts and tooltips. It leaves out toasts, because one can't be taken back, and a flight's losses would be announced over the next flight. It leaves out extra/zoomable and extra/gestures, because the view follows her height and a drag steers. The list of villages has no columns to sort or filter, so it isn't a data_table.
