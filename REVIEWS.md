# Reviews

## 2027-01-09, at fe1b5e6
Places are in cells, and each case starts from the opening.

**Tried**
- Twelve random games of about 43 tides each, with some 4,000 uses of the dredger, and surveys, orders and undos among them. Nothing panicked, no sand was lost, and every undo under a still tide was exact.
- Some 5,000 single scoops, comparing the survey's rows before and after. Undo of scoops and dumps, from a second to six minutes later.
- The served page in Chromium: letting go over a panel or outside the window, both buttons at once, Ctrl+Z with Caps Lock or a Russian layout, keys over the help, taps, pinches and a canceled touch. Also 31 window sizes, the marks by night, and a lost GPU.
- Not tried: a real phone, a real GPU, or any other browser.

### Bugs
**1. A pinch with one finger on a port's label dredges, and uses up the Undo.**
- Input: a touch screen at 360 by 640, with the tide paused. Hold a finger at (54, 64) for half a second, as a slip, which takes the hopper to 24%. Put two fingers down together at pixels (190, 277) and (270, 277), the second on Saltings' label. Spread each by 32 pixels, lift them, and press Undo.
- Right: the chart zooms, no sand moves, and Undo empties the hopper. README.md says to "pinch to zoom", and the same pinch 30 pixels lower does zoom and moves no sand.
- Seen: the chart doesn't zoom, and the finger on the water scoops until the hopper is at 90%. Undo only goes back to 24%, so the slip can no longer be undone.

**2. On a sideways phone that's under about 300 pixels high, the panels hide berths, a label and a button.**
- Input: a touch screen at 740 by 280, which is about what a 740 by 360 phone has left under its browser's bars.
- Right: README.md says that on a phone held either way, every berth and all five labels are clear of the panels. It gives no least height, though the tickets' sizes stop at 320.
- Seen: the ships' key covers all four of Saltings' berths and the end of its label, and the advice covers one of Highwick's berths. Scoop lies over the middle of the help button, leaving only its top edge. In a survey, "Send for one" runs off the bottom of the screen. All but Saltings' part also happens at 640 by 280 and 667 by 275. At 740 by 304 none of it does.

### For the owner to decide
1. **A slip in a busy channel can hardly be undone unless the tide is paused.** Scoop at (142.5, 26.5) for a second, and let the tide run. Within two seconds Undo is refused for the Fair Isle, and later for one ship after another. In the next six minutes it's allowed only from about tick 577 to 690, and from 1,225 to 1,325. README.md's "once the ship has passed" suggests a shorter wait. Should a refused Undo wait for its chance?
2. **A dump at sea soon can't be undone at all,** though the ticket says "however long ago", and the sea is the natural place to dump. With a full hopper, a quarter of a second at (20, 5) is refused one second later, and a whole load at (25, 50) within 30 seconds. The button stays enabled. Dumps that were tried in the channels and berths could still be undone after three minutes.
3. **Taking sand away can nearly shut a port's survey.** Scoop at (83.5, 83.5) for 3 seconds. Saltings' coaster falls from "Open 2 h 40 min a tide" to "Open 10 min a tide", though no cell is shallower. Two seconds at (156.5, 56.5), in Kingsreach's own channel, takes its container ship from 3 h to 2 h 10 min. README.md says that digging can move the route, but not that it can move to a much worse one. No single scoop that was tried barred a ship.
4. **A ship with an open way can lie in her berth for three tides or more,** while her card gives a time for the tide or says that she's waiting for another ship. Three did so in one of the twelve games. README.md lists this as a limit.
5. **Small desktop windows hide labels,** which are the only way to a survey. At 800 by 500 the dredger's panel covers most of Saltings', and at 640 by 500 half of it. Nothing is promised for these sizes.

## 2027-01-09, a second review, at a274bae
Places are in cells, and each case starts from the opening.

**Tried**
- Sand on each of the 20 anchorages, one load and three, counting each port's ships for ten tides.
- Digging out the marks for every port and kind, which always reached three hours. For the six that start barred, sending for one and watching the cut silt up. Sending again and again for each kind that starts open, none of which was ever barred.
- Sixty games of heaping sand across a port's river, and then digging at its red targets. No target stayed on bare rock, and the digging always came to an end.
- 300 tides untouched, and 250 after building an island, with no panic. The built page ran the first 120 of the latter in Chromium, and had landed the same tons at every tenth tide.
- In Chromium: opening the help, zooming and resizing with the dredger held down, scrolling the help by keys, the order of Tab, up to four fingers at random, windows from 1 by 1 to 3,000 by 200, and labels with the longest order.
- Not tried: a real phone, a real GPU, or any other browser. The GPU here is too slow to say whether the page stutters.

### Bugs
**1. Sand dumped on an empty anchorage keeps ships from coming to the ports nearby, and nothing says why.**
- Input: pause the tide. Scoop for 3 seconds at each of (54, 64), (54, 44), (54, 18), (62, 18), (70, 18), (54, 90), (62, 90), (80, 42) and (103, 34). After each, dump for 3 seconds in the open sea: the first three loads at (33.5, 80.5), the next three at (22.5, 85.5), and the last three at (12.5, 80.5). Send for a sailing barge at Eelfleet, let the tide run, and send for another whenever the order is gone.
- Right: a barge comes at about every call, which is every 135 ticks. README.md says that an order brings a ship "at the port's usual call". The survey says "Open 5 h 50 min a tide" and "Nothing to dig.", and 17 anchorages are untouched. With the same islands a few cells away, at (33.5, 75.5), (17.5, 90.5) and (12.5, 87.5), 41 barges come in 20 tides, as many as with no islands.
- Seen: 11 come. The second order is given at tick 486 and stands until tick 1,836, and the third until 3,186, nearly three minutes each. At 42 of the 53 calls no ship comes, though none of Eelfleet's is offshore. No target, mark, advice or news points to the islands, and an empty anchorage isn't drawn, so a player can't know to avoid it. It doesn't wear off, since the currents leave each island's dry top standing.
- It needs no order, and one island is enough. With none sent for, Eelfleet gets 5 ships in ten tides after three such islands, and 23 without. With just the first three loads, dumped instead at (22.5, 85.5), Saltings gets 33 barges in 20 tides of sending for them, and 54 without.

**2. The last review's first bug also happens with a finger on the survey.**
- Input: a touch screen at 360 by 640, with the tide paused. Hold a finger at (54, 64) for half a second, and open Highwick's survey. Put two fingers down together at pixels (180, 400) and (180, 460), the second on the survey. Spread each by 40 pixels, lift them, and press Undo.
- Right: no sand moves, and Undo empties the hopper, as after a pinch on the water.
- Seen: the finger on the water scoops, and the hopper goes from 18% to 23%. Undo only goes back to 18%.

### For the owner to decide
1. **A pinch with both fingers on a phone's survey magnifies the whole page,** over four times in one pinch at 360 by 640, which puts the dredger's buttons out of sight. A pinch the other way brought them back. Should the panels ignore a pinch?
2. **In a cut that's silting up, a card can say "The tide serves now." for four seconds while its ship stays put.** It happened after digging out Eelfleet's marks for a container ship. An earlier ticket ruled out three seconds, but only in an untouched estuary, and README.md allows a dial to be a few seconds behind the sand.
