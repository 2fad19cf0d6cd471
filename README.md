# Up on the Tide

A wide estuary, drawn in the browser by WebGPU and written in Stet. High water runs inland, and reaches each of five ports at its own time. Ships of four depths wait offshore until their pilot has a passage, and then ride the tide in, pausing in deep pools if they have to. A tide takes 45 seconds.

    stet run     # serves it at http://127.0.0.1:8080
    stet prove   # proves the rules
    stet test    # runs the tests, some of them in Chromium

## What you can do
- **Read the dials.** One turn of the ring round a waiting ship is one tide, and the bead is now. On a solid arc it can sail without stopping, and on a dashed one it can sail but will pause in a pool. A dim dial is waiting for its berth. A red target means that the ship is barred, and another marks where to dig: a bar that's too shallow, a berth that's too shallow, or a shoal that's too long.
- **Dredge.** Drag to scoop sand into the hopper, and drag somewhere else to dump it. The tool changes when the hopper is full or empty, and the right button uses the other one. You can deepen a bar, dig a pool, cut a new channel, build an island or shut a port.
- **Live with it.** The currents slowly fill a cut, and sooner if its sand lies beside it. A port that lands a deeper ship is sent more like it, and its town grows with its cargo. A ship with no way in gives up after two tides.
- **Watch.** Point at a ship, or touch it, for its route and its prospects. The colored line is the edge of the water that's deep enough for it just now, or for the kind that's chosen at the top. Scroll or pinch to zoom. P pauses, F hurries, and ? explains.

In a tall window, such as an upright phone's, the chart is turned so that the sea is at the bottom. Before any zoom, every anchorage with its dial, every berth and all five labels are on the screen, clear of the title and the panels.

## The rules
The bed is a grid of 192 by 108 cells. Heights are whole centimeters, and time goes in ticks, 360 to a tide. A plan names a ship's cell at every tick, so its waits are part of it.

Only the sand and the tide can bar a ship. Its pilot steers round other ships, unless that would leave no tide to sail on. Then it keeps the route that it would take through an empty estuary, and lets oncoming ships by before it sets out, though it won't miss a tide for them.

A barred ship's card gives the first of these that applies to its route, with any depth rounded down to a tenth of a meter.

| Reason | The target is on |
|-|-|
| A place has less than its draft even at high water | The shallowest cell of the first such bar |
| Its berth has less than its draft at low water. For a ship that's leaving, this is the sea's edge, where its route ends | That cell |
| A shoal is too long to cross on one tide | The shoal's shallowest cell |

Shallows with no room to anchor between them count as one bar or shoal. A barred route is sounded again whenever sand moves, so the reason stays true of the place that its target marks.

**Proved**
- The sand on the bed and in the hopper always adds up to what the world began with. No cell has less than none, and the hopper is never overfull.
- No ship is ever aground. Each has at least its draft of water in its cell, now and at every tick to come: under way, in every wait, and at low tide where its plan ends. That holds through scooping, dumping and the currents.
- The harbor accepts a plan exactly when it has that much water and starts where the ship is. A plan never skips a cell.
- Each survey bars a ship exactly when the route that its pilot would pick with no regard for other ships is barred, and marks the same place.
- A survey finds a route barred exactly when one of the three reasons applies, and gives the first. A marked bar is on the route and never has enough water, a marked berth is the route's end and is too shallow at low water, and no time of departure gets the ship across a marked shoal without stopping.
- Dumping on a cell is refused exactly when it would ground a ship, and then nothing changes. Ships at anchor or in a berth are protected too. One that's still waiting has no claim on the channel ahead.

**Only tested**
- That the tide has the right shape, and reaches the ports at different times. The proofs take its levels as given.
- That the pilot finds passages, that the dials show the right times, and that ships get to port and away again with the right draft.
- That a ship's prospects are the same in an estuary that really is empty, and that it gives way when it can't steer round.
- Where one shoal ends and the next begins, which bar is marked if there are several, the card's words and figures, and that they stay true as the sand moves.
- That the dredger moves the sand that's under the pointer, and refuses a whole stroke if any cell of it would ground a ship.
- That cuts silt up, ports rise and fall, and towns grow.
- What's drawn. Tests look in the picture for the water, banks, fields, towns, birds, ships, wakes, dials, routes, targets, depth line, dredger and lamps, and read the page's text.
- That a tall window hides nothing, at eleven sizes from 320 by 454 to 768 by 1024.

**Not promised**
- To the rules, a ship is a point. It's drawn several cells long, on a smoothed track over a smoothed bed, so its ends can overhang a bank.
- Pilots try to keep ships apart, but nothing forbids two from overlapping, and they sometimes do.
- A dial is for the one route that the pilot likes best, and its arcs can be a few seconds behind the sand. The harbor checks the plan itself before the ship sails.
- A ship's card, or a few seconds' news of a port, can cover part of the chart.
- Dredging doesn't change when the tide arrives.

## The code
It's all in site/src. world.stet runs the estuary, state.stet takes the input, and app.stet is the page.

| Folder | What's there |
|-|-|
| rules | The proved part. Start with harbor.stet, which every change to sand or ships goes through |
| chart | The estuary's channels, banks and ports |
| pilot | Routes, departure times and pauses |
| shipping | Each ship's voyage, and the ports' trade |
| sand | The dredger and the currents |
| draw | The shaders, in the order that painter.stet gives |
| ui | The buttons, labels and help |

The page uses Stet's look, icons, dialog, toasts, tooltips, shortcuts and extra/gestures. It leaves out extra/zoomable, which pans on a one-finger drag and scales a finished picture: here that drag has to dredge, and the GPU draws afresh at each zoom.
