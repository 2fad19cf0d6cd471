# Up on the Tide

A wide estuary, drawn in the browser by WebGPU and written in Stet. High water runs inland, and reaches each of five ports at its own time. Ships of four depths wait offshore until their pilot has a passage, and then ride the tide in, pausing in deep pools if they have to. A tide takes 45 seconds.

    stet run     # serves it at http://127.0.0.1:8080
    stet prove   # proves the rules
    stet test    # runs the tests, some of them in Chromium

## What you can do
- **Read the dials.** One turn of the ring round a waiting ship is one tide, and the bead is now. On a solid arc it can sail without stopping, and on a dashed one it can sail but will pause in a pool. If the bead is on an arc and the pilot is holding back, the ship's card says "Waiting for another ship to pass." A dim dial is waiting for a berth. A red target means that the ship is barred, and another marks where to dig: a bar that's too shallow, a berth that's too shallow, or a shoal that's too long.
- **Dredge.** Drag to scoop sand into the hopper, and drag somewhere else to dump it. The tool changes when the hopper is full or empty, and the right button or Shift uses the other one. You can deepen a bar, dig a pool, cut a new channel, build an island or shut a port.
- **Undo a slip.** Undo, or Ctrl+Z (Cmd+Z on a Mac), takes back the last use of the dredger.
- **Survey a port.** Press its label, to see for how long each kind of ship can get in. The chosen kind's route is drawn, with green marks on all that has to be dug, which are larger and brighter where more must go. They're drawn as one outline, so the bar and any ship on it show through, with a dot in each cell once the chart is large enough. The survey stays open while you dredge, until another label replaces it, or Escape or its button closes it. A finger on a mark digs, even if a ship is there.
- **Send for a ship.** Unless the chosen kind is barred, "Send for one" makes it the port's next ship.
- **Live with it.** The currents slowly fill a cut, and sooner if its sand lies beside it. A port that lands a deeper ship is sent more like it, and its town grows with its cargo. A ship that's barred for two tides gives up, if one last survey finds no way in.
- **Watch.** Point at a ship, or touch it, for its route and its prospects. The colored line is the edge of the water that's deep enough for it just now, or for the kind that's chosen in the ships' key. Scroll or pinch to zoom, or use +, -, 0 and the arrows. P pauses, F hurries, and ? explains.

A second finger stops the dredger, wherever either one lands and whichever is first. With a finger on a label, a pinch zooms the chart and opens no survey. No pinch magnifies the page itself unless the help is open, and closing the help undoes what a phone's pinch did there.

In a tall window, such as an upright phone's, the chart is turned so that the sea is at the bottom. In a wide one that's under 960 pixels across or 540 high, such as a sideways phone's, the chart keeps its full size and the buttons go down the right, 44 pixels square. The ships' key is left out of a window that's no more than 700 across, or under 320 high. On an upright phone, and in any wide window from 568 by 270 up, every anchorage with its dial, every berth and all five labels are clear of the title and the panels, before any zoom or survey. Every button is on the screen, and none lies on another. A survey lies over the open sea, and a port's news over the title or the advice. In a tall or small window, an order takes the place of its label's tide and tons.

## The rules
The bed is a grid of 192 by 108 cells. Heights are whole centimeters, and time goes in ticks, 360 to a tide. A plan names a ship's cell at every tick, so its waits are part of it.

No two ships on the chart share a name, and each keeps its own for its whole visit. If all 53 names are in use, the next gets a number, as in "Avocet 2".

A newcomer prefers the free anchorage that's roughly off its berth. It passes over one that its kind can't reach just then, or can't lie in at low water, and takes any other that it can sail to. Sand may be dumped on an empty anchorage.

A berth is taken only while a ship lies in it or is sailing to it. That's counted from when a plan is filed, in or out, which is six ticks before the ship moves. Ships at anchor choose among the free berths that they can reach, in the order in which they were called in. Each keeps its present berth if that's still to be had, and otherwise prefers one that no later ship would keep. A ship's dial and route are for the berth that it would sail to, and once it sails, that's fixed. One that's left without a berth is dim, has no target and never gives up for that. Its dial is for a berth that it can reach, which becomes its present one.

A ship at anchor is barred only if it would be barred from all four berths in an empty estuary. It then chooses none, and its card and target are for its present berth. A ship may take until its next survey to notice a change.

Whenever the pilot looks for a route, for a ship or a survey, he also considers the one that he'd have picked on the opening's sand, with the same ships to steer round. He takes that one if it's open for longer on the present sand, and not on a tie or if both are barred. So however much is scooped with the tide held still from the opening, no survey's row shows less time than it did then.

Only the sand and the tide can bar a ship. Its pilot steers round other ships, unless that would leave no tide to sail on. Then it keeps the route that it would take through an empty estuary, and lets oncoming ships by before it sets out, though it won't miss a tide for them.

A barred ship's card gives the first of these that applies to its route, even after it has given up, with any depth rounded down to a tenth of a meter.

| Reason | The target is on |
|-|-|
| A place has less than its draft even at high water | The shallowest cell of the first such bar |
| Its berth has less than its draft at low water. For a ship that's leaving, this is the sea's edge, where its route ends | That cell |
| A shoal is too long to cross on one tide | The shoal's shallowest cell |

A pool is a stretch of the route that's deep enough at low water, and takes at least 12 ticks to cross. Shallows with no pool between them count as one bar or shoal. A barred route is sounded again whenever sand moves, so the reason stays true of the place that its target marks. No route crosses rock that's too high for its ship, so any marked bar can be dug away. The advice names a ship that's barred in its berth before one at anchor.

A port's survey has a row for each kind of ship, laden. It goes by the pilot's routes through an empty estuary to all four berths, from where a ship would enter at the middle of the sea's edge.
- A route's window is how many ticks of a tide its tightest shoal can be crossed on: 360 with no shoal, and none if it's barred. A row takes the berth with the widest window, and then the least sand to dig. Its time is rounded down to ten minutes.
- At first the shallowest barred kind is chosen, or else the container ship.
- On each shoal that's open for under three hours, the marks are what must go for it to be crossable for 90 ticks running, at whichever time needs the least sand. A berth that's too shallow at low water is marked too. The deepest mark is given, rounded up to a tenth of a meter. Marks stop at the rock, and the survey says so if that cuts one short. The time is chosen as if there were no rock.
- Figures and marks follow the sand as it moves. The routes are found afresh when the survey opens, when the dredger is let go or undone, and every five seconds. Looking at a survey changes nothing in the estuary.

A port has one order at most, which its label shows. A new one replaces it, and "Cancel" withdraws it. It stands if the survey is closed or the channel shuts, and outlasts any call that brings no ship. It brings one ship, at the port's usual call, which is then like any other.

Undo takes back the last use of the dredger, from pressing to letting go, however long ago that was. A press that moved no sand isn't a use.
- Each cell gets back what the use took from it, or loses what the use gave it. The hopper and the chosen tool are as they were before it. Whatever the currents have moved since stays moved.
- It takes back the whole use or nothing. So it's refused if the sand would ground a ship, such as one that has since set out for the cut, or if the currents have left a cell with less sand than it would have to give up. The advice says which, and the use is kept, so Undo can be tried again. A refused Undo doesn't wait for its chance, and in a busy channel it may stay refused for many tides.
- If the tide has been held still from the start of the use, it's never refused, and leaves every cell and the hopper exactly as they were.
- It never turns back the clock: the tide, the ships' places, the orders and the tons landed stay as they are. A ship that it bars again starts her two tides afresh.
- Dials, targets and an open survey are brought up to date at once, even while the tide is paused.
- There's one step, and no redo. The button is disabled at the opening, while the dredger is held down, and from when a use is undone until the next.

**Proved, of the sand**
- The sand on the bed and in the hopper always adds up to what the world began with. That total, the rock floor and the tide never change. No cell has less than none, and the hopper is never overfull.
- Scooping or dumping in one cell, or a current between two, changes no other cell.
- Dumping or a current is refused exactly when it would ground a ship, now or later in its plan. That protects ships at anchor or in a berth too, but not the channel ahead of one that's still waiting.
- The dredger works in strokes, 30 to a second. If a stroke's full share for any one cell would ground a ship, the whole stroke is refused and no sand moves.

**Proved, of the ships**
- No ship is ever aground. Each has at least its draft of water in its cell, now and at every tick to come: under way, in every wait, and at low tide where its plan ends. That holds through scooping, dumping and the currents.
- That draft is the right one for its kind: laden, or light once it has landed its cargo.
- From when a ship sets out until it arrives, it stays on the chart and keeps its draft and its plan.
- A new plan is accepted exactly when the ship isn't under way, and the plan has enough water and starts where the ship is. A plan never skips a cell.
- No two ships have one name, and no ship's name changes.

**Proved, of the berths**
- No two ships lie in, or sail to, the same berth. The route of a ship at anchor ends at its present berth, and so does its plan once it sails. From then on its berth doesn't change.
- Taking the ships at anchor in turn, each has a choice exactly when its last survey reached a free berth that no earlier ship has chosen. The choice is one of those, and is its present berth if that's one. A ship sails only for its choice.

**Proved, of the dials**

A waiting ship's survey is its pilot's last look at its route. These hold while the ship lies at the start of that route, and no sand has moved since.
- The solid arcs are just the ticks at which the ship could set out and have enough water all the way, without stopping.
- The dashed arcs are just the other ticks at which the ship would clear the first shoal, if its route isn't barred. A plan for one of those has a pause.
- A ship sails only at a tick that's on an arc. On either kind, its pilot's plan has enough water. The pilot holds back only if the nonstop run would pass within seven cells of a moving ship that it has been told of.

**Proved, of barred ships**
- A survey finds a route barred exactly when one of the three reasons applies, and gives the first. A marked bar is the first on the route and never has enough water, and a marked berth is the route's end and is too shallow at low water. A marked shoal has no pool in it, and no time of departure gets the ship across. A bar or a shoal is marked at its shallowest.
- Every target's place and reason stay true of its ship's route as the sand moves.
- Other ships never bar a ship. Each survey bars it, and places its target, just as it would in an empty estuary. At anchor that means from all four berths, and the target is for its present one.
- A ship gives up exactly when it's at anchor, every survey for two tides has found it barred, and it still is.

**Proved, of a port's survey**
- While it's open, every route in it has the shoals and crossing times of the present sand, at its kind's laden draft. That holds through scooping, dumping and the currents.
- A route's window is as the rules above give it. A row has the widest of its routes' windows, and the marked route is one that has it.
- Removing just what's marked gives that same route at least three hours, unless rock is said to limit it. That's said only if some cell of the route would still be too shallow at low water with all its sand gone.
- Every mark is on the route, where it's too shallow at low water, and is no deeper than the sand there.
- Opening or closing a survey, choosing a row and finding its routes afresh change nothing else in the world.

**Proved, of orders**
- "Send for one" makes the chosen kind its port's order, in place of any other, unless that kind is barred. It changes nothing else.
- A call that brings a ship to a port with an order brings that kind, and uses up that order and no other. A call that brings none leaves every order standing. No tick makes an order, or changes its kind.
- All that's proved of ships holds for one that was sent for.

**Proved, of Undo**

These are about the use that the dredger remembers. That it remembers the whole press, and keeps it unchanged as the tide runs or after a press that moves no sand, is only tested.
- A use begins with the first sand that a press moves. Each stroke adds to it just the sand that was moved.
- With a use to undo and the dredger let go, Undo is refused exactly when it would ground a ship or leave a cell with less than no sand. Then no sand moves, and the use is kept.
- Otherwise every cell gets back or loses all that the use took or gave, the hopper and the chosen tool are as they were before it, and there's no use left to undo.
- If no tick has passed since the use first moved sand, Undo leaves every cell and the hopper exactly as they were.
- It changes neither the clock, nor any ship's plan or place, nor any order or tons landed. All that's proved of the sand, the ships, the targets and a survey holds through it.

**Where the proofs stop**
- None says that the page never hangs or stops with an error.
- They take the tide's levels as given, apart from its reaching high and low water.
- They don't say that the pilot picks the best route. So a barred ship might have another way in.
- They don't say that a ship ever sails. Surveying for the berth that it has chosen, asking its pilot at each tick, and telling it of the other ships, are only tested.
- None is about the picture, the words or the controls. They go only as far as which ticks are on a dial's arcs, and which kind of hull each ship has.

**Checked as it runs**
- That a route has no gaps and crosses no rock that's too high, that a barred ship's berth is one of its port's, and that a ship has arrived before it's lightened or dismissed. The page panics if not.
- That a plan still has enough water once a pause has been moved out of the fairway. If not, the pause stays where it was.

**Only tested**
- That the tide has the right shape, and reaches the ports at different times.
- That a route starts at the ship and finds the gaps in the banks, that the chart has a way round the rock, and that each waiting ship gets a survey about every five seconds.
- That ships get to port and away again, and that a ship gives way when it can't steer round.
- That a call still brings a ship when there's sand on or round an anchorage, if another free one will do.
- That ships take their turns for a berth in the order in which they were called in, which one a ship prefers when it has to move, and that just those left without one are dim.
- That the arcs and the bead are drawn at the right angles, and the dial of a ship that's paused in a pool.
- The card's words and figures, that it says why a ship with the tide hasn't sailed, that it stays on the screen, and that a port's news names the right kind of ship.
- That the dredger works under the pointer however the chart moves, and how a stroke is shared among its cells.
- That a survey's routes are the pilot's, from the middle of the sea's edge to the four berths, and when they're found afresh. Which row is chosen at first.
- That the pilot chooses between the present route and the opening's as the rules say, which is compared with a slow model. That scooping under a still tide leaves every row, and every ship that steers round others to the same berth, at least the opening's time.
- That the marks are the least sand that will do, and that a tie between berths goes to the least digging. Both are compared with a slow model. The survey's words and rounding.
- That an open survey makes no difference to what the ships go on to do, and that an order stands until its ship is called in or it's canceled.
- That Undo's button and keys work and are disabled when they should be, the words of a refusal, and that an undo brings the dials and a survey's routes up to date. Undo after the currents have run is also compared with a slow model.
- That cuts silt up, ports rise and fall, and towns grow.
- What's drawn. Tests look in the picture for the water, the tide's crest, foam, surf, banks, fields, towns, birds, ships, wakes, dials, routes, targets, marks and what shows through them, depth line, dredger, lamps and lighthouses, and for open sea beyond the chart's edge. They also read the page's text.
- The keys, the wheel, a pinch, Shift and the right button. A test can't hold the right button down, so it checks that a click is heard and which tool that button takes.
- That the dredger moves no sand while two fingers are down, with one on each label, panel and button in turn. A test's tab can't be magnified, so that no pinch magnifies the page was only tried by hand, in Chromium.
- That a tall window hides nothing, at eleven sizes from 320 by 454 to 768 by 1024, nor a sideways phone's, at fourteen from 568 by 270 to 932 by 430, and that the help opens at its top. That Undo and a survey's buttons are 44 pixels or more in all of those, that a survey's four kinds stand apart in the tall ones, and a phone's news covers no anchorage. That no panel or label covers a mark of the opening's surveys, at 1152 by 648, 360 by 640, 568 by 320 and 740 by 360.
- That a wide window hides no anchorage, berth or label, and has every button on the screen and apart, at over a hundred sizes from 568 by 270 to 3000 by 2999, with a finger and with a mouse.

**Limits**
- A pilot sounds only two routes to each berth: the one that he likes best on the present sand, and the one that he would on the opening's. A better route than either can still be missed. So a second cut can lose time that a first one gained, and in a much dredged estuary a ship is sometimes barred by a long shoal, though another way is open.
- A survey is for the pilot's routes from one place. A ship starts from its own anchorage and steers round others, so its route and its window can differ. Digging can also move the route, and with it the marks.
- If sand spoils every free anchorage for a kind of ship, none of that kind comes, and an order for one stands until an anchorage is freed or dug out. Empty anchorages aren't drawn, and a survey doesn't look at them.
- When a ship gives up, its port is thought fit only for shallower ones, however many sizes that is below what it was.
- Only a pointer dredges, or shows a ship's card and route.
- Much of the open sea's floor is bare rock, or nearly. A dump there can't be undone once the currents have begun to spread it, which takes about a second unless the tide is paused.
- Nothing is saved, so a reload loses the cuts, islands and towns.
- To the rules, a ship is a point. It's drawn several cells long, on a smoothed track over a smoothed bed, so its ends can overhang a bank, and at a bend its middle can be over water that's too shallow.
- Pilots try to keep ships apart, but nothing forbids two from overlapping, and they sometimes do.
- A ship can miss a tide, or several, while it keeps clear of others that are going its way.
- A dial is for the one route that the pilot likes best, and its arcs can be a few seconds behind the sand. The harbor checks the plan itself before the ship sails.
- Ships share one pilot, so others can delay a ship's survey by a few ticks, and with it the start of its two tides.
- A ship's card, or a few seconds' news of a port, can cover part of the chart, or a label. In a small wide window the panels can cover a town, or a little of the water, and below 568 by 270 they can cover more. On an upright phone that's smaller than 360 by 640, a survey can cover the outermost marks until the chart is zoomed.
- Dredging doesn't change when the tide arrives.

## The code
It's all in site/src. world.stet runs the estuary, state.stet takes the input, and app.stet is the page.

| Folder | What's there |
|-|-|
| rules | Sand, tide and water. Start with harbor.stet, which every change to sand or ships goes through |
| chart | The estuary's channels, banks and ports |
| pilot | Routes, shoals, departure times and pauses |
| shipping | Each ship's voyage, and the ports' trade. barring.stet says what may bar a ship, and berths.stet which berth it takes |
| survey | A port's survey and its marks. three_hours.stet proves that they're enough |
| sand | The dredger, with its last use, and the currents |
| draw | The shaders, in the order that painter.stet gives |
| ui | The buttons, labels, survey's panel and help |

The page uses Stet's look, icons, dialog, toasts, tooltips, shortcuts and extra/gestures. It leaves out extra/zoomable, which pans on a one-finger drag and scales a finished picture: here that drag has to dredge, and the GPU draws afresh at each zoom. The survey isn't a dialog or a sheet, since those are modal and the chart has to stay in use. Its rows are four buttons and not an extra/data_table, since there's nothing to sort or filter and a phone's sea has no room for its cards, nor tabs, whose arrow keys move the chart here.
