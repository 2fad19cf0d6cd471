# Reviews

## 2027-01-09, at fe1b5e6
Places are in cells, and each case starts from the opening.

**Tried**
- Twelve random games of about 43 tides each, with some 4,000 uses of the dredger, and surveys, orders and undos among them. Nothing panicked, no sand was lost, and every undo under a still tide was exact.
- Some 5,000 single scoops, comparing the survey's rows before and after. Undo of scoops and dumps, from a second to six minutes later.
- The served page in Chromium: letting go over a panel or outside the window, both buttons at once, Ctrl+Z with Caps Lock or a Russian layout, keys over the help, taps, pinches and a canceled touch. Also 31 window sizes, the marks by night, and a lost GPU.
- Not tried: a real phone, a real GPU, or any other browser.

### Bugs
**1. A pinch with one finger on a port's label dredges, and uses up the Undo.**
- Input: a touch screen at 360 by 640, with the tide paused. Hold a finger at (54, 64) for half a second, as a slip, which takes the hopper to 24%. Put two fingers down together at pixels (190, 277) and (270, 277), the second on Saltings' label. Spread each by 32 pixels, lift them, and press Undo.
- Right: the chart zooms, no sand moves, and Undo empties the hopper. README.md says to "pinch to zoom", and the same pinch 30 pixels lower does zoom and moves no sand.
- Seen: the chart doesn't zoom, and the finger on the water scoops until the hopper is at 90%. Undo only goes back to 24%, so the slip can no longer be undone.

**2. On a sideways phone that's under about 300 pixels high, the panels hide berths, a label and a button.**
- Input: a touch screen at 740 by 280, which is about what a 740 by 360 phone has left under its browser's bars.
- Right: README.md says that on a phone held either way, every berth and all five labels are clear of the panels. It gives no least height, though the tickets' sizes stop at 320.
- Seen: the ships' key covers all four of Saltings' berths and the end of its label, and the advice covers one of Highwick's berths. Scoop lies over the middle of the help button, leaving only its top edge. In a survey, "Send for one" runs off the bottom of the screen. All but Saltings' part also happens at 640 by 280 and 667 by 275. At 740 by 304 none of it does.

### For the owner to decide
1. **A slip in a busy channel can hardly be undone unless the tide is paused.** Scoop at (142.5, 26.5) for a second, and let the tide run. Within two seconds Undo is refused for the Fair Isle, and later for one ship after another. In the next six minutes it's allowed only from about tick 577 to 690, and from 1,225 to 1,325. README.md's "once the ship has passed" suggests a shorter wait. Should a refused Undo wait for its chance?
2. **A dump at sea soon can't be undone at all,** though the ticket says "however long ago", and the sea is the natural place to dump. With a full hopper, a quarter of a second at (20, 5) is refused one second later, and a whole load at (25, 50) within 30 seconds. The button stays enabled. Dumps that were tried in the channels and berths could still be undone after three minutes.
3. **Taking sand away can nearly shut a port's survey.** Scoop at (83.5, 83.5) for 3 seconds. Saltings' coaster falls from "Open 2 h 40 min a tide" to "Open 10 min a tide", though no cell is shallower. Two seconds at (156.5, 56.5), in Kingsreach's own channel, takes its container ship from 3 h to 2 h 10 min. README.md says that digging can move the route, but not that it can move to a much worse one. No single scoop that was tried barred a ship.
4. **A ship with an open way can lie in her berth for three tides or more,** while her card gives a time for the tide or says that she's waiting for another ship. Three did so in one of the twelve games. README.md lists this as a limit.
5. **Small desktop windows hide labels,** which are the only way to a survey. At 800 by 500 the dredger's panel covers most of Saltings', and at 640 by 500 half of it. Nothing is promised for these sizes.
