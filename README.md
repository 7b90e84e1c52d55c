# Moving the Whole Town

A river is eating an old town, so its 270 or so houses ride trailers across the fields to new ground. A planner gives each house a lot and works out who has to go first. It frees boxed-in houses, fills each street from its far end, and parks a house that's in the way but can't go home yet. The river takes the foundations that are left behind. A move takes about seven minutes, over three days and nights.

    stet run     # serves it at http://127.0.0.1:8080, for a browser that has WebGPU
    stet prove   # proves the rules
    stet test    # takes a few minutes, since the page is drawn without a real GPU

## What you can do

- **Drag out a street.** Lots are staked along it, and houses set off for them. A **road** has no lots, which leaves room for wide houses. In the old town, where no lots are staked, it's laid as a plain lane. The page warns of a work that isn't joined to the valley's roads.
- **Widen a corner.** Red bollards stop any house over 7 m, and a yellow ring means that one is waiting.
- **Add a parking bay** in the fields, or on a staked lot that's free. A blue ring marks a house that wants one, and a red ring one whose lane the river has taken. A bay that's right beside a road or a street stays empty while a house there would be in a wider one's way. If no other bay will do, and few trailers are out, the planner sends up to 16 houses round it by other lanes.
- **Undo** takes back your latest work, unless a house has come to need it.
- **Tap a house** to see its route and what it's waiting for, or to follow it with the camera. Pan, zoom, pause and hurry as you like. If the browser takes its GPU away, the picture returns where you left it.
- **Choose lot** picks where a selected house goes, with your next tap on a staked lot. **Send first** flags a house, and gives first pick to it and all that it's waiting for.
- **Just watch.** A surveyor does the works whenever you leave off for 20 seconds of the valley's time, unless you switch that off.
- **Use the keyboard.** W, A, S and D move a cursor, and E taps there, or starts or ends a line. C chooses a lot for the selected house, R releases it, and F sends the house first. Z undoes, as does Ctrl+Z or Cmd+Z. The arrows pan, + and - zoom, and ? lists the rest.

## The rules

Houses are square, from 5 m to 10 m wide, and a roof's color tells its width. A trailer keeps to the middle of its lane, 7 m from the middle of the lots on each side. So one house can pass another only if their widths add up to 14 m or less.

- The town's **room** is its staked lots (free, saved, given or lived on), plus the plots on which a street could still stake one. A road is refused if it would lessen the room to fewer than the number of houses plus 50, and a bay if it would lessen it to fewer than the number of houses. A work that takes no room is never refused for this. The surveyor has the same limits.
- Having room doesn't promise that a move finishes, which stays a matter for tests.
- A refused work changes nothing, not even the surveyor's wait, and the page says why. Its preview shows nothing to be laid, and only a thin red line marks the drag.
- A house on its old lot, with no route to a new one yet, doesn't keep its lane from the river. A red ring then asks for a new street.
- A free lot may become a bay, and is then a bay like any other. One that's saved, given or lived on may not.
- A house waits only in a bay, once it has left its old lot.
- A town isn't saved across a reload. The browser asks first, if the player has built, chosen a lot or flagged a house in the town, and the move isn't finished.
- E lays just the work that's previewed. One that would lay any other only shows the cursor. Zooming, panning or moving the pointer leaves a line that the keys began as it is, even out of sight. A tap, a drag, Escape, a tool or another town drops it.
- The surveyor lays a street for a house that could use it at once. If the town is at a standstill and there's no such street, or a house with first pick has no lane, it lays one that runs past neighbors who have yet to leave.
- The surveyor's 20 seconds are the valley's, so Hurry shortens them. Choosing a lot or flagging a house doesn't restart them.

### Undoing a work

- Undo takes back the player's latest street, road, widening or bay, and then the one before, as far as the first in this town. There's no redo. A work that was refused or laid nothing doesn't count, and nor does a choice or a flag.
- The spots that the work changed go back to what they were, and no others do. That includes a corner of the street that the surveyor has since widened, and a lot of it that's now a bay. Ground that the river has taken stays river. The surveyor's other works stay, even if that leaves one joined to nothing, or with a gap where it crossed.
- An undo takes back the whole of one work or changes nothing, and never lessens the room.
- The rules that keep houses safe outrank an undo. It takes no house's lot, and no route that a house has been given unless there's another, so it's refused for the first of these that applies.
  1. "Nothing to undo." The player has no work left.
  2. "A house has a lot there." One of the work's lots is saved, given or lived on.
  3. "A house is using it." One is parked in a bay that would go, or is on a trailer whose trip needs the work, even a part of the trip that's behind it.
  4. "A house has no other way to go." A route, a way in or a way out that's kept for a house needs the work, and no way round is found. If there's one for each such house, they're given those and the work goes.
- Only a house over 7 m needs a widening.
- A work that can't be undone stays the latest, so those before it can't be undone until it has been. While the valley is playing, a street that's joined to the roads can have a lot given out within a second.
- An undo restarts the surveyor's 20 seconds, and a refused one doesn't. Either drops a line that's being drawn. A key that's held down undoes just one work.
- A town in which nothing is undone moves just as it would without Undo.

### Choosing a lot

- A lot can be chosen for a house that's standing on its old lot or in a bay. Only the player can change a house's lot, and a choice changes no other house's lot or route.
- A house that has a route gets one to the chosen lot at once, and its former lot is free. For any other house the lot is **saved**, and a **way in** is kept for it from the west road, which is the valley's own, in rows 6 to 42 of column 36. In the old town it's still like a house with no lot, until the planner finds it a route to this one.
- Houses whose lots pinch a way in wait until its house has passed. Houses on their old lots don't count against a way in.
- A way is **open** if its lanes have room for the house, clear of every house that has left its old lot. While a house has an open way to its saved lot, no other sets off for a lot or a bay that would close the last one. That other waits for it to pass, or for a second way to open.
- Choosing again frees the lot chosen before. **Release** frees a lot that's only saved. A chosen lot has a marker until its house is home.
- A choice is refused for the first of these that applies, and then changes nothing. Any other is accepted.
  1. "That lot is taken." Another house has it, saved or given, or lives on it.
  2. "It couldn't get there." No way is wide enough, past tight corners and the houses that have been set down or are on their way to be. For a house that has a route, that's the whole route, which also can't pass a house that has none.
  3. "It would block another house." Every such way would have houses wait in a circle, or the lot is in the way out that's kept for a parked house.
- While you're choosing, a drag pans the map, and pointing at a lot shows whether it would be accepted. After a refusal you can tap another lot. Escape, a tool, a tap elsewhere or the house's setting out ends the choosing, and that tap or Escape does nothing else, so the house stays selected.

### Sending a house first

- A house can be flagged until it's home. It gets first pick of lots, bays and trailers, and so does every house that it's waiting for, directly or through others. Flagged houses are served in the order that they were flagged. A flag takes no lot from anyone.
- Once one of them is waiting only for a trailer and a gap in the traffic, to go home or to a bay that has been found for it, it sets off no later than 3 s after the trailers that were then out are all down. Only another house with first pick may keep it longer. Meanwhile no house without first pick sets off, or is given a route by the planner.
- A flag usually gets a house home sooner, but that isn't promised.
- If there's no lot for one of them, its way to the roads is cleared before a street is asked for. Otherwise the new lots would go to other houses meanwhile.
- The surveyor does the works that they need before any others. The foreman asks for those first and names the flagged house, and the rings that hold it up are doubled. If houses box each other in, they get double red rings, since a street to the back of one would help.
- A town in which no lot is chosen and no house flagged moves just as it would without these.

### Proved

A house's **route** is the one that the town keeps for it, from where it stands to its new lot. A house has none until the planner finds one, even if lanes lead there. A house has **moved** once it's on a trailer, and from then on it counts as standing where that will set it down.

These hold of every town, whatever the planner, the surveyor, the river or the player asks of it (site/src/rules/town.stet, queue.stet and promises.stet):

- **Every house is on exactly one lot or trailer,** and no two share either. A parking bay counts as a lot. No two houses have the same lot, saved or given, and a house's home is always a new lot, never an old one or a bay. A house is set down only in a bay or on its own new lot, and one that's home stays there.
- **No house enters a gap narrower than itself.** No two houses overlap, whether standing or rolling, on a beat of the clock or at any hundredth of one, as they glide from spot to spot. A trailer keeps to lanes that have room for its house.
- **No house is set down where it would cut off one that has a route or is parked.** Once a house has a route, it always has one. One that's parked before then always has a way out to a road. The only houses that can stand in a route or a way out are those that haven't moved yet, and have routes of their own.
- **No house that sets off closes another's last open way to its lot,** whether that lot is saved or given. This is about every way that the lanes allow, and not just one that's kept.
- **No house is parked where it leaves a road too narrow** for a house that has no route yet.
- **A saved lot always has a way in** from a road, by lanes with room for its house, and clear of every house that has moved.
- **Only the player can change a house's lot.** Nothing that happens as time goes by takes one away, saved or given.
- **Houses that have routes don't wait in a circle to leave.** Of those that haven't moved yet, one always has a route that's clear of every standing house.
- **The routes and ways in that are kept never have houses wait in a circle to arrive.** In any group of houses that have lots, one could be set down without blocking the others' routes or ways in.
- **A house that has a route, and is waiting for no other, is allowed to go home** whenever no trailer is out. It's waiting for one that stands in its route, or whose route, way in, way out or last open way its lot would close.
- **Nothing else changes.** Giving a house a route, or sending it, leaves the ground and every other house alone. A beat of the clock leaves the ground alone. None of those adds, loses or resizes a house, or makes one jump. Changing a spot's ground changes no other spot, and no house.

These hold of every work, whoever orders it (site/src/works.stet):

- **No work takes the room below the number of houses,** and no road takes it below that plus 50. A work is refused for room just when the limits above say so, and a street or a widening is never refused. As time goes by, only a work or the river changes the ground.
- **A work does just what its preview lists, and a refused one does nothing.** No work changes a house, its lot or its route.
- **A bay is refused as taken just when a house has that lot, saved or given.** Any other staked lot takes a bay while there's more room than there are houses.
- **A work takes only fields, a tight corner, or a free lot for a bay.** It stakes no lot in the old town or beside a road, and lays no road in the old town.

These hold of every undo (site/src/world.stet and undo.stet):

- **An undo takes back the whole of the player's latest work, or changes nothing at all.** When a work goes, each spot that it changed is what it was before, unless it's now river. No other spot changes, and the surveyor's 20 seconds start again.
- **Only the player's works count, and only those that laid something.** "Nothing to undo." is the answer just when none of those is left.
- **Undoing never lessens the room.**
- **An undo moves no house, changes no house's lot, and leaves a route for each house that had one.** The rules of every town still hold after it.
- **A work that no house needs is always taken back,** and then no route changes. A house needs a work if it couldn't otherwise keep its lot, its bay, its route, its way in or out, or its trailer's whole trip, even the part that's behind it. Finding a way round for such a house is only tested.

These hold of every choice (site/src/world.stet):

- **An accepted choice gives the house that lot,** with a route to it if it had one before, and otherwise with a way in from the west road. The lot isn't in the way out that's kept for any parked house.
- **A choice or a release changes no other house and no ground, and a refused choice changes nothing at all.** A flag changes only the planner's notes. None of them restarts the surveyor's wait.
- **A choice is refused as taken just when another house has the lot.** When it gets the other two refusals is only tested.

It's also proved that the player's works and the river move no house, that the river changes only the spots that it says fell in, that no house is built as time goes by, and that the counts of houses to go, rolling, parked and home add up to the whole town.

### Where the proofs stop

- A house on its old lot that has no route yet can lose its lane to the river or an undo, or be left boxed in by its neighbors, even if a lot is saved for it. If it has no lot, or no open way, other houses can also be set down in its way, and the new streets can fill up without room for it. Roads are kept open for it, unless they're laid beside lots or a parked house, but streets aren't. More streets usually put that right, if there's ground left for them.
- A way out or a way in is only proved to join some road. That road needn't lead on to a lot, or back to the old town.
- Room counts plots, and not whether a wide house can get to them. A town with little to spare can still stop with its last few houses walled out, while the foreman asks for a street.
- Waiting to leave and waiting to arrive can still make a circle between them, when the house that has to leave first has to arrive last. That takes a parking bay, and nothing proves that there's a place for one that the other houses can get round.
- A house can have to wait for another whose last open way it would close, while that one has to arrive after it. The planner tries to give out no such lot, but a choice or a new street can bring it about. A red ring then asks for another street.
- Nothing proves that the town accepts a lot or a bay for a house, that the planner asks for the moves that the town would allow, or that a call ends without a panic.
- That the surveyor really waits out its 20 seconds is only tested.
- The proofs end at each house's position in centimeters, and say nothing of what's drawn.

### Checked as it runs

The page panics if one of the old town's houses doesn't fit its plot, or if the town refuses the way that was found to a chosen lot.

### Only tested

- That houses do move, in a sensible order, and that the whole town gets home. The tests finish 75 towns: six left to the surveyor, which finish at the same moments as they did before there were choices, flags and undos, four with one work to undo, six with many works and undos at random, five with chosen lots, two with a marooned house's lot saved, thirteen with a flag, eight with flags at random, two with every house flagged, three with many choices at random, four after a player's random scribbles, four whose fields the player built up, thirteen with streets across the whole map, two with as many such roads as are allowed, one with a bay on a lot, and two that were neglected until the river had marooned a house and another was parked with no lot. Every 30 seconds, separate flood fills check that the houses that are parked or have routes can all get out in some order, and that no house that has moved shuts a lotless one out of the new ground.
- That the surveyor finishes small towns, drawn at random with a few wide houses and chosen lots, whenever a flood fill says that streets could get them out.
- By hand, towns 1 to 600 all finished within 20 minutes with streets across the whole map, and so did 300 that were left alone, neglected, scribbled on or ruled with other streets. Many roads can still defeat the surveyor. Of towns with twelve roads across the fields, 240 of 260 finished. With roads ordered across the whole map, 95 of 100 did, or 75 if the roads ran from north to south, or 25 if bays then took all the spare room.
- By hand, towns 1 to 100 all finished within 20 minutes with the church flagged (it took 84 s on average), with every house flagged, and with lots chosen at random for four minutes, with or without flags, or with streets across the whole map.
- By hand, towns 1 to 200 all finished within 13 minutes after some 50 works each were undone at random.
- That an undo finds a house another route, way in or way out, and which reason it gives when a house needs the work. The search may miss a way round that the rules would allow.
- That a choice is refused as out of reach or as blocking just when the rules say so. On small towns, the answer is compared with trying every possible route.
- All that a flag does: who gets first pick, the limit on a wait for a gap, and what the surveyor and the foreman put first.
- That a town opens with room enough, that the river takes none of it, and that the room counts just the plots that streets can stake.
- That the planner gives out no lot that would shut in a parked house. So a free lot may be held back until that house has one of its own.
- What the works lay, which of them get a warning, where the river cuts, the camera and its view after the GPU is lost, the keys, that E lays just what was previewed, the words and each count on the page, and that every count and control is whole in windows from 320 px wide.
- The picture. Tests look in it for houses, tractors, foundations, lanes, lots, bays, the river (at the start, at the end and in the next town), sandbags, trees, the shadows of houses and trees, sheep, dust, smoke, lamps, fireworks, routes, ways in, pins, flags, single and double yellow rings, the frame round a lot that's pointed at, and a refused road's red line. Tractors and trees are scenery, and no rule keeps them out of anything.

## The code

It's all in site/src. rules/ has the proved town, in whole numbers, and there access.stet searches for open ways. plan/ proposes moves, which the town may refuse. There, choice.stet judges a chosen lot, needs.stet lists the works that flagged houses need, and detour.stet sends houses round a work that undo.stet is taking back. world.stet runs those with the river and the surveyor, and draw/ paints the result, starting from scene.stet. app.stet is the page, game.stet its state, and hand.stet its pointer and cursor.

The page uses Stet's look, icons, dialog, toasts, tooltips, shortcuts, extra/gestures and the buttons of extra/zoomable. It leaves out `Zoomable` itself, which zooms a finished picture and takes drags for panning. Here the GPU redraws at each zoom, and a drag may be laying a street. It also leaves out extra/undo, which puts back a whole earlier value. Here the houses, the river and the surveyor have moved on since.
