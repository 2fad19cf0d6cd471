# Up on the Tide

Up on the Tide is a harbor to watch and to dredge, in a browser. High water runs up a wide estuary, and reaches each of five ports at its own time. Ships of four depths wait offshore until their pilot has a passage, and then ride the tide in, pausing in deep pools if they have to. You scoop sand out of their way, and decide where it goes. The game has no end, and counts the tons that the ports have landed.

It's written in Stet. To run it you need the `stet` command, node 22.15 or later, and a browser with WebGPU. The tests also need Chromium.

## A first game
1. Run `stet run` in this folder, and open http://127.0.0.1:8080.
2. Press P to pause the tide. A container ship, the Fair Isle, is too deep for the way to Highwick, and would give up in about a minute.
3. Press Highwick's label, at the upper right, for its survey. The container ship's row says "Barred", and green marks surround a red target on the bar.
4. Hold the pointer down on that target for two seconds. Sand goes into the hopper, and the row now says "Open".
5. Press Escape to close the survey. Press Dump, and hold the pointer down on the open sea just below the title until the hopper is empty.
6. Press F to hurry the tide. The Fair Isle sails in, and within a minute the news says that Highwick has landed a container ship.

From there you can dig a pool, cut a new channel, build an island or shut a port. Press ? for help.

## What's proved, and what's only tested
`stet prove` proves these for every game, and [the details](#the-proofs-in-detail) are below.
- The total amount of sand never changes.
- No ship is ever aground, under way or waiting, whatever you or the currents do to the sand.
- No two ships share a name or a berth.
- A dial's solid arcs are just the times at which its ship could sail its route without stopping, on the sand that the pilot last saw.
- Other ships never bar a ship, and the reason for a red target is true of the sand.
- Digging out a survey's marks opens that route for three hours a tide, unless the survey says that rock limits it.
- Undo takes back all of the use that the dredger remembers, or none of it.

The rest is only tested, by `stet test`. That includes the pilot's choice of route and anchorage, that ships ever sail, and all of the picture, the words and the controls.

## The controls
| To | Do this |
|-|-|
| Scoop or dump | Hold down or drag on the chart. S and D choose the tool, and the right button or Shift uses the other one |
| Undo | Press Undo, or Ctrl+Z (Cmd+Z on a Mac) |
| See a ship's card and route | Point at it, or touch it |
| See where a kind of ship floats | Choose it in the ships' key. The colored line is the edge of the water that's deep enough just now, for that kind or for the ship that you point at |
| Survey a port | Press its label. Escape or the survey's button closes it, and another label replaces it |
| Zoom and move the chart | Scroll or pinch, or use +, -, 0 and the arrows |
| Pause or hurry the tide | Press P or F |

A finger waits a moment before it digs, and a second finger stops the dredger, wherever either one lands. A finger on a mark digs even if a ship is there. With a finger on a label, a pinch zooms the chart and opens no survey. No pinch magnifies the page itself unless the help is open, and closing the help undoes what a phone's pinch did there.

## The rules
The bed is a grid of 192 by 108 cells, and heights are whole centimeters. A tide is 360 ticks, which the page calls 12 hours and plays in 45 seconds. A ship's plan names its cell at every tick, so its waits are part of it.

### Sand
The dredger cuts no deeper than 11 meters below mean sea level, and never into rock. It heaps no higher than 3 meters above that level. When it's let go with the hopper full or empty, the tool changes by itself.

It works in strokes, 30 to a second. If a stroke's full share for any one cell would ground a ship, now or later in its plan, the whole stroke is refused. That protects ships at anchor or in a berth too, but not an empty anchorage, or the channel ahead of a ship that's still waiting.

The currents slowly fill a cut, and sooner if its sand lies beside it. They never ground a ship either.

### Undo
Undo takes back the last use of the dredger, from pressing to letting go, however long ago that was. A press that moved no sand isn't a use. There's one step and no redo, so the button is disabled until there's a use to undo, and while the dredger is held down.

Each cell gets back what the use took, or loses what it gave, and the hopper and the chosen tool are as they were before it. Dials, targets and an open survey are brought up to date at once, even while the tide is paused. Undo never turns back the clock, so the tide, the ships, the orders, the tons landed and whatever the currents have moved stay as they are. A ship that it bars again starts its two tides afresh.

It takes back the whole use or nothing. So it's refused if the sand would ground a ship, or if the currents have left a cell with less sand than it would have to give up. The advice says which, and the use is kept for you to try again. If the tide has been held still from the start of the use, Undo is never refused, and leaves every cell exactly as it was.

### Calls, orders and anchorages
The ports take turns to call a ship in from the sea, each with three offshore at most. A port that lands a deeper ship is sent more like it, and its town grows with its cargo. No two ships on the chart share a name, and each keeps its own. If all 53 names are in use, the next gets a number, as in "Avocet 2".

In a port's survey, "Send for one" orders the chosen kind, unless that's barred. A port has one order at most, which its label shows. A new one replaces it, and "Cancel" withdraws it. It brings one ship, at the port's usual call, which is then like any other. Until then it stands, even if the survey is closed, the channel shuts or a call brings no ship.

A newcomer prefers the free anchorage that's roughly off its berth. If only another ship is in the way to that one, the call brings no ship, and no other anchorage is tried. If instead its kind hasn't the water to get there just then, or to lie there at low water, it takes any other that it can sail to.

### The pilot's look
A *look* is the pilot's work for one waiting ship: he finds its route, and the times at which the tide lets it sail. Each ship gets one about every five seconds, and when the dredger is let go. It may take until then to notice a change.

Whenever he finds a route, for a look or for a port's survey, he also considers the one that he'd have picked on the opening's sand, with the same ships to steer round. He takes that one if it's open for longer on the present sand, and not on a tie or if both are barred. So however much is scooped with the tide held still from the opening, no survey's row shows less time than it did then.

He steers round other ships, unless that would leave no tide to sail on. Then the ship keeps the route that it would take through an empty estuary, and lets oncoming ships by before it sets out, though it won't miss a tide for them.

### Dials
The ring round a waiting ship shows its last look. One turn is one tide, and the bead is now. On a solid arc the ship can sail without stopping, and on a dashed one it can sail but will pause in a pool. If the bead is on an arc and the pilot is holding back, the ship's card says "Waiting for another ship to pass."

### Berths
A berth is taken only while a ship lies in it or is sailing to it. That's counted from when a plan is filed, in or out, which is six ticks before the ship moves.

Ships at anchor choose among the free berths that they can reach, in the order in which they were called in. Each keeps its present berth if that's still to be had, and otherwise prefers one that no later ship would keep. Its dial and route are for that berth, which is fixed once it sails. A ship that's left without one has a dim dial, for a berth that it can reach, which becomes its present one. It has no target, and never gives up for want of a berth.

### Barred ships
Only the sand and the tide can bar a ship. One at anchor is barred only if it would be barred from all four berths in an empty estuary. It then chooses none, and after two tides it gives up, if one last look finds no way in.

A barred ship has a red target, and another shows where to dig on its route, which at anchor is the route to its present berth. Its card gives the first of these reasons that applies, even after it has given up, with any depth rounded down to a tenth of a meter.

| Reason | The target is on |
|-|-|
| A place has less than its draft even at high water | The shallowest cell of the first such bar |
| Its berth has less than its draft at low water. For a ship that's leaving, this is the sea's edge | That cell |
| A shoal is too long to cross on one tide | The shoal's shallowest cell |

A pool is a stretch of the route that's deep enough at low water, and takes at least 12 ticks to cross. Shallows with no pool between them count as one bar or shoal. A barred route is sounded again whenever sand moves, so its reason stays true. No route crosses rock that's too high for its ship, so any bar with a target can be dug away. The advice names a ship that's barred in its berth before one at anchor.

### A port's survey
A *survey* is a panel that says for how long each kind of ship, laden, can get in to a port. It goes by the pilot's routes through an empty estuary, from the middle of the sea's edge to all four berths. It stays open while you dredge, and changes nothing in the estuary.

A route's window is how many ticks of a tide its tightest shoal can be crossed on: 360 with no shoal, and none if it's barred. Each kind's row takes the berth with the widest window, and then the least sand to dig. Its time is rounded down to ten minutes. At first the shallowest barred kind is chosen, or else the container ship.

The chosen kind's route is drawn, with green *marks* on what to dig. On each shoal that's open for under three hours, they're what must go for it to be crossable for 90 ticks running, at whichever time would need the least sand if there were no rock. A berth that's too shallow at low water is marked too. Marks stop at the rock, and the survey says so if that cuts one short. It gives the deepest, rounded up to a tenth of a meter.

Marks are larger and brighter where more must go. They're drawn as one outline, so that the bar and any ship show through, with a dot in each cell once the chart is large enough. Figures and marks follow the sand as it moves. The routes are found afresh when the survey opens, when the dredger is let go or undone, and every five seconds.

### The page's layouts
| Layout | Its windows | What's where |
|-|-|-|
| Tall | Higher than they're wide | The chart is turned, with the sea at the bottom. The buttons are in rows above and below it |
| Compact | Any others under 960 pixels across or 540 high | The chart keeps its full size, and the buttons go down the right, 44 pixels square |
| Roomy | All the rest | The buttons are in rows at the top and the bottom |

The ships' key is left out of a window that's no more than 700 across, or under 320 high. A survey lies over the open sea. A ship's card stays on the screen, and the help opens at its top. On a phone, a port's news lies over the title or the advice and covers no anchorage, and Undo and a survey's buttons are at least 44 pixels. Unless the layout is roomy, an order takes the place of its label's tide and tons.

On an upright phone, and in any wide window from 568 by 270 up, every anchorage with its dial, every berth and all five labels are clear of the title and the panels, before any zoom or survey. Every button is on the screen, and none lies on another.

## Limits
**Routes and ships**
- The pilot sounds only two routes to each berth, and can miss a better one. So a second cut can lose time that a first one gained, and in a much dredged estuary a long shoal sometimes bars a ship though another way is open.
- A ship starts from its own anchorage and steers round others, so its route and its window can differ from a survey's. Digging can also move the route, and with it the marks.
- A dial is for one route, and can be a few seconds behind the sand. So in a cut that's silting up, a card can say "The tide serves now." while its ship stays put, since the harbor checks the plan itself before a ship sails.
- Ships share one pilot, so others can delay a ship's look by a few ticks, and with it the start of its two tides.
- Nothing forbids two ships from overlapping, and they sometimes do. Yet a ship with an open way can wait three tides or more, even in its berth, to keep clear of others that are going its way.
- To the rules, a ship is a point. It's drawn several cells long, on a smoothed track over a smoothed bed, so its ends can overhang a bank, and at a bend its middle can be over water that's too shallow.
- When a ship gives up, its port is thought fit only for shallower ones, however many sizes that is below what it was.

**Sand**
- If sand spoils every free anchorage for a kind of ship, none of that kind comes, and an order for one stands until an anchorage is freed or dug out. Empty anchorages aren't drawn, and a survey leaves them out.
- A refused Undo doesn't wait for its chance, and in a busy channel it may stay refused for many tides.
- Much of the open sea's floor is bare rock, or nearly. A dump there can't be undone once the currents have begun to spread it, which takes about a second unless the tide is paused. The button stays enabled even so.
- Dredging doesn't change when the tide arrives.

**The page**
- Nothing is saved, so a reload loses the cuts, islands and towns.
- Only a pointer dredges, or shows a ship's card and route.
- A ship's card, or a few seconds' news of a port, can cover part of the chart, or a label. In a compact window the panels can cover a town, or a little of the water, and below 568 by 270 they can cover more. On an upright phone that's smaller than 360 by 640, a survey can cover the outermost marks until the chart is zoomed.
- It has only been tried in Chromium, and not on a real phone or a real GPU.

## The proofs in detail
- **Sand.** The bed and the hopper always add up to the sand that the world began with, and the rock and the tide never change. No cell has less than none, and the hopper is never overfull. Scooping or dumping in one cell, or a current between two, changes no other cell. A dump or a current is refused exactly when it would ground a ship, and a refused stroke moves no sand.
- **Ships.** Each has its kind's draft of water, laden or light, at every tick to come, and at low tide where its plan ends. It keeps its name, and under way it keeps its draft and its plan, and stays on the chart. A new plan is accepted exactly when the ship isn't under way, and the plan has enough water and starts where the ship is. No plan skips a cell.
- **Berths.** The route of a ship at anchor ends at its present berth, and so does its plan once it sails, which fixes that berth. A ship has a choice exactly when its last look reached a free berth that no earlier ship has chosen. It keeps its present berth if it can, and sails only for its choice.
- **Dials,** while the ship lies at the start of its route and no sand has moved since its look. The solid arcs are as above, and the dashed ones are just the other ticks at which it would clear the first shoal of an open route, and then pause. It sails only on an arc. The pilot holds back only if the nonstop run would pass within seven cells of a moving ship that he's been told of.
- **Barred ships.** A route is barred exactly when one of the three reasons applies. Its reason and its target are as the table gives them, and stay true as the sand moves. Each look bars a ship just as it would in an empty estuary. A ship gives up exactly when it's at anchor, every look for two tides has found it barred, and it still is.
- **A survey.** Its routes' windows are true of the present sand, and each row has the widest, as does the marked route. Every mark is on that route, where it's too shallow at low water, and is no deeper than the sand. Rock is blamed only if some cell would still be too shallow at low water with all its sand gone. Opening, closing or refreshing a survey, or choosing a row, changes nothing else.
- **Orders.** "Send for one" replaces its port's order unless the kind is barred, and changes nothing else. A call that brings a ship to that port brings that kind, and uses up just that order. One that brings none leaves every order standing, and no tick makes or alters one.
- **Undo,** of the use that the dredger remembers. A use begins with the first sand that a press moves, and each stroke adds just what it moved. Undo is refused exactly for the two reasons in the rules, and otherwise restores the cells, the hopper and the tool as they say. It changes neither the clock, nor any ship's plan or place, nor any order or tons landed.

The proofs don't say that the page never hangs or stops with an error, that the pilot picks the best route, or that a ship ever sails. They take the tide's levels as given, apart from its reaching high and low water.

**Checked as it runs.** The page panics if a route has a gap or crosses rock that's too high, if a barred ship's berth isn't one of its port's, or if a ship is lightened or dismissed before it has arrived. A pause is only moved out of the fairway if the plan still has enough water.

**Only tested.** Every other rule is only tested, and these are the ones that the proofs lean on:
- A ship's route starts where it lies, and a survey's are the pilot's. Each is found afresh when the rules say.
- Ships take their turns for a berth in the order in which they were called in. The pilot is asked at each tick, and is told of the other ships.
- The dredger remembers the whole of a press, and keeps it unchanged as the tide runs or after a press that moves no sand.
- The arcs, targets and marks are drawn where they belong, and the words and figures on the page are right.

The choice between two routes, the marks' being the least sand that will do, and Undo after the currents have run are each compared with a slow model. A test's tab can't be magnified, so the rule on magnifying the page was only tried by hand. Nor can it hold the right button down, so the tests check only that it's heard and which tool it takes.

## The code
It's all in site/src. world.stet runs the estuary, state.stet holds the page's state, and app.stet is the page. layout.stet has the three layouts, and site/style.css has a block for each.

| Folder | What's there |
|-|-|
| rules | Sand, tide and water. Start with harbor.stet, which every change to sand or ships goes through |
| chart | The estuary's channels, banks and ports |
| pilot | Routes, shoals, departure times and pauses |
| shipping | Each ship's voyage, and the ports' trade. Start with traffic.stet |
| survey | A port's survey and its marks. three_hours.stet proves that they're enough |
| sand | The dredger, with its last use, and the currents |
| draw | The shaders, in the order that painter.stet gives |
| ui | The buttons, labels, survey's panel and help. pointer.stet has the mouse, the wheel and fingers |
| helpers | What the tests share: test seas, whole games, the browser and fingers |

A module's tests lie beside it, and those of whole games and of the whole page are at the top of site/src. All of them take about 20 minutes, so while you work, name a file, as in `stet test site/src/undoing.tests`.

The page uses Stet's look, icons, dialog, toasts, tooltips, shortcuts and extra/gestures. It leaves out extra/zoomable, which pans on a one-finger drag and scales a finished picture: here that drag has to dredge, and the GPU draws afresh at each zoom. The survey isn't a dialog or a sheet, since those are modal and the chart has to stay in use. Its rows aren't an extra/data_table, since there's nothing to sort or filter and a phone has no room for its cards, nor tabs, whose arrow keys move the chart here.
