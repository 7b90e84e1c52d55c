# Moving the Whole Town

This is a game, played in a browser, about moving a town away from the river that's eating it. Some 270 houses ride trailers across the fields to new ground, and you lay out the streets that they'll live on. A planner works out who goes where and who has to go first, so that no house blocks one that's still to come. A move takes about seven minutes, or three days and nights in the valley.

## A first move

Run this command, and open http://127.0.0.1:8080 in a wide window of a browser that has WebGPU.

    stet run

1. Press **Pause**, at the top right, as soon as the valley appears.
2. Find the tree-lined road that runs across the right of the map. Start a third of the way along it, and drag north for about a sixth of the map's height. That lays a street, with square lots staked on both sides.
3. Tap the church, which has the teal roof in the middle of the old town. The panel at the bottom begins "The church, 10 m wide."
4. Press **Choose lot**, and tap a lot at the far end of your street. The panel adds "A lot is saved for it. It's too wide for a corner on its way."
5. Switch on **Send first**, and close the panel. It now says "The church is held up. Tap the double yellow ring to widen a tight corner."
6. Tap that ring, press **Hurry**, and watch. A surveyor does the rest of the building, and within three minutes the panel says "All 277 houses are home", with the time that they took.

## What is proved, and what is only tested

Some things are proved to hold whatever you, the planner or the river do. Every house is on exactly one lot or trailer, and never enters a gap narrower than itself. Once a house has a new lot that it can reach, no other is set down where it would cut it off. Nothing that you build takes the ground that's needed for the houses' lots, and an undo takes back one whole piece of work or nothing.

It's only tested that the houses do move and all get home. The same goes for Send first, the surveyor, the controls and the picture. Below, a rule is proved only if it's listed as proved.

    stet prove   # proves the rules
    stet test    # takes about ten minutes, since the page is drawn without a real GPU

## The words that the rules use

- The map is a grid of **spots**, 7 m apart. **Lanes** run along its even rows and columns, and the squares between them are **plots**. A **street** is a lane that has lots staked beside it, and a **road** is one that has none.
- A **lot** is a plot for one house. A **bay** is a plot where a house can be parked, and a house is **home** once it's down on its new lot.
- A **work** is a street, a road, a widened corner or a bay. The **surveyor** does works when you don't, and the **foreman** is the panel that says what to do next.
- A **way** is a path along the lanes. A house's **route** is the way that the town keeps for it, from where it stands to its new lot. It has none until the planner finds one, even if lanes lead there.
- A lot is **given** to a house along with its route. A lot that you choose for a house with no route is only **saved**. A lot is **taken** if it's saved, given or lived on, and is otherwise **free**.
- A **way in** is kept from a road to a saved lot. A **way out** is kept from a bay to a road, for a house that's parked with no route.
- A house has **moved** once it's on a trailer, and then counts as standing where that will set it down. A way is **open** for a house if its lanes are wide enough, and clear of every house that has moved.
- Trailers roll one spot at each **beat** of the valley's clock, which is 0.4 s. All times are the valley's, so Hurry shortens them.

## The rules

### Moving the houses

Houses are square, from 5 m to 10 m wide, and a roof's color tells its width. A trailer keeps to the middle of its lane, 7 m from the middle of the lots on each side. So one house can pass another only if their widths add up to 14 m or less. A tight corner has red bollards, which stop any house over 7 m until it's widened.

The planner frees houses that are boxed in, and fills each street from its far end. It parks a house that's in the way but can't go home yet. A yellow ring marks a corner that a house is waiting for, a blue ring a house that wants a bay, and a red ring a house that has no lane.

- The river takes the foundations that are left behind. It may also take the lane of a house that's on its old lot and has no route.
- A bay beside a road or a street stays empty while a house there would be in a wider one's way. If no other bay will do, and few trailers are out, the planner sends up to 16 houses round it by other lanes.
- The planner gives out no lot that would shut in a parked house, so a free lot may be held back until that house has one of its own.

These are proved of every town:

- Every house is on exactly one lot, bay or trailer, and no two share one. No two houses have the same new lot. A house is set down only in a bay or on its own new lot, and one that's home stays there.
- No two houses overlap, standing or rolling, on a beat or at any hundredth of one. A trailer keeps to lanes that are wide enough for its house.
- Once a house has a route, it always has one, and a house that's parked before then always has a way out. The only houses that can stand in either are those that haven't moved, and have routes of their own.
- A saved lot always has a way in that's open for its house.
- No house sets off for a lot or a bay that would close another's last open way to its saved or given lot. This covers every way that the lanes allow, and not just those that are kept.
- No house is parked where it leaves a road too narrow for a house that has no route.
- Houses never wait in a circle to leave. Of those that have routes and haven't moved, one always has a route that's clear of every standing house.
- Routes and ways in never have houses wait in a circle to arrive. In any group of houses that have lots, one could be set down without blocking the others' routes or ways in.
- A house that has a route may go home whenever no trailer is out, unless it's waiting for another. It waits for one that stands in its route, or whose route, way in, way out or last open way its lot would close.
- Only you can change a house's lot. Nothing that happens as time goes by takes one away, or builds a house.
- Giving a house a route, or sending it, changes no ground and no other house. A beat changes no ground. None of those adds, loses or resizes a house, or makes one jump.
- As time goes by, only a work or the river changes the ground. Changing a spot changes no other spot and no house, and the river changes only the spots that it says fell in.
- The counts of houses to go, rolling, parked and home add up to the whole town.

### Building

Drag to lay a street or a road, tap a tight corner to widen it, and tap a field or a free lot to add a bay. A bay on a lot is like any other. In the old town, a road is laid as a plain lane. The page warns of a work that isn't joined to the valley's roads.

The town's **room** is its staked lots, plus the plots on which a street could still stake one. When a work is refused, the page says why. Its preview shows nothing to be laid, and only a thin red line marks the drag.

These are proved of every work, whether it's yours or the surveyor's:

- A road is refused for room just when it would lessen the room to fewer than the number of houses plus 50. For a bay, the limit is the number of houses. A work that takes no room is never refused for that, and a street or a widening is never refused at all.
- A bay is refused as taken just when its lot is taken. Any free lot takes a bay while there's more room than there are houses.
- A work does just what its preview lists, and changes no house, its lot or its route. A refused work changes nothing at all.
- A work takes only fields, a tight corner, or a free lot for a bay. It stakes no lot in the old town or beside a road, and lays no road in the old town.

### The surveyor

- The surveyor does the works whenever you leave off for 20 seconds, unless you switch it off. A work or an undo of yours restarts that wait.
- It lays a street for a house that could use it at once. It lays one past neighbors who have yet to leave if the town is at a standstill and there's no such street, or if a house with first pick has no lane (see "Sending a house first").

It's proved that an undo restarts the wait, and that a choice, a release, a flag or a refusal doesn't. That the surveyor really waits is only tested.

### Undoing a work

Undo takes back your latest work, and then the one before, as far as the first in this town. There's no redo. It drops any line that's being drawn, even if it's refused. It's refused for the first of these reasons that applies.

1. "Nothing to undo." You have no work left.
2. "A house has a lot there." One of the work's lots is taken.
3. "A house is using it." A house is parked in a bay that would go, or is on a trailer whose trip needs the work, even in the part that's behind it.
4. "A house has no other way to go." A route, a way in or a way out needs the work, and no way round is found. If there's one for each such house, they're given those and the work goes.

Only a house over 7 m needs a widening. A work that can't be undone stays the latest, so those before it have to wait too. Undo a slip soon, since a street that's joined to the roads can have a lot given out within a second of play.

These are proved of every undo:

- Only your own works count, and only those that laid something. "Nothing to undo." is the answer just when none of those is left.
- An undo takes back the whole of one work, or changes nothing at all. Each spot that the work changed goes back to what it was, unless it's now river. That includes a corner that the surveyor has since widened, or a lot that's now a bay.
- No other spot changes. So the surveyor's other works stay, even if one is left joined to nothing, or with a gap where it crossed.
- An undo never lessens the room, moves no house, changes no house's lot, and leaves a route for each house that had one. The rules of every town still hold after it.
- A work that no house needs is always taken back, and then no route changes. A house needs a work if it couldn't otherwise keep its lot, its bay, its route, its way in or out, or its trailer's whole trip.

### Choosing a lot

Tap a house that's standing on its old lot or in a bay, press **Choose lot**, and tap a staked lot. The lot has a pin until its house is home. Choosing again frees the lot that the house had before, and **Release** frees a lot that's only saved.

A choice is refused for the first of these reasons that applies, and any other is accepted.

1. "That lot is taken." Another house has it.
2. "It couldn't get there." No way is wide enough, past tight corners and the houses that have moved. For a house that has a route, that's the whole route, which also can't pass a house that has none.
3. "It would block another house." Every such way would have houses wait in a circle, or the lot is in a parked house's way out.

In the old town, a house with a saved lot is like one with no lot, until the planner finds it a route. Houses on their old lots don't count against its way in.

While you're choosing, a drag pans the map, and pointing at a lot shows whether it would be accepted. After a refusal you can tap another lot. Escape, a tool, a tap elsewhere or the house's setting out ends the choosing. That tap or Escape does nothing else, so the house stays selected.

These are proved of every choice:

- An accepted choice gives the house that lot, which is in no parked house's way out. A house that had a route gets one to the lot at once. Any other gets a way in from the valley's own west road, which is in rows 6 to 42 of column 36.
- A choice or a release changes no other house and no ground, and a refused choice changes nothing at all.
- A choice is refused as taken just when another house has the lot.

### Sending a house first

**Send first** flags a house, and can be used until it's home. A flagged house has **first pick** of lots, bays and trailers, and so does every house that it's waiting for, directly or through others. That usually gets it home sooner, but not always. It's proved that a flag changes only the planner's notes, so it takes no lot from anyone.

- Flagged houses are served in the order that they were flagged.
- A house with first pick may be waiting only for a trailer and a gap in the traffic, to go home or to a bay that has been found for it. It then sets off no later than 3 s after the trailers that were out are all down. Only another house with first pick may keep it longer.
- During that wait, no house without first pick sets off, or is given a route by the planner.
- If there's no lot for a house with first pick, its way to the roads is cleared before a street is asked for. Otherwise the new lots would go to other houses meanwhile.
- The surveyor does the works that these houses need before any others. The foreman asks for those first and names the flagged house, and the rings that hold it up are doubled. Houses that box each other in get double red rings, since a street to the back of one would help.

### The page and its keys

- Tap a house to see its route and what it's waiting for, or to follow it with the camera. You can pan, zoom, pause and hurry at any time.
- W, A, S and D move a cursor, and E taps there, or starts or ends a line. C chooses a lot for the selected house, R releases it, and F sends it first. The arrows pan, + and - zoom, and ? lists the rest.
- Z undoes, as does Ctrl+Z or Cmd+Z. A key that's held down undoes just one work.
- E lays just the work that's previewed. If it would lay any other, it only shows the cursor.
- Zooming, panning or moving the pointer leaves a line that the keys began as it is, even out of sight. A tap, a drag, Escape, a tool or another town drops it.
- Every count and control is whole in windows from 320 px wide. If the browser takes its GPU away, the picture returns where you left it.
- A town isn't saved across a reload. The browser asks first if you have built, chosen a lot or flagged a house in the town, and the move isn't finished.

## What the tests show

- Whole towns get home, whether they're left alone, neglected, or given random works, undos, choices and flags. So do small random towns, whenever a flood fill says that streets could get their houses out.
- Every 30 seconds of a whole move, flood fills check that the houses that are parked or have routes can all get out in some order. They also check that no house that has moved shuts one with no route out of the new ground, apart from one known case of the first limit below.
- On small towns, each answer to a choice is compared with trying every possible way.
- A town opens with room enough, the river takes none of it, and the room counts just the plots that streets can stake.
- The page's words and counts are read back, and its picture is searched for the houses, the ground, the scenery and the marks.

Two things are checked as the page runs. It panics if an old house doesn't fit its plot, or if the town refuses the way that was found to a chosen lot.

## Known limits

- A house on its old lot that has no route can lose its lane to the river or an undo, or be boxed in by its neighbors, even if its lot is saved. If it has no lot or no open way, others can be set down in its way along a street, or along a road that was laid beside lots or a parked house. More streets usually put that right.
- Room counts plots, and not whether a wide house can get to them, so it doesn't promise that a move finishes. Many roads across the map can leave the last few houses walled out, while the foreman asks for a street.
- A way in or out is only proved to join some road, which needn't lead on to a lot or back to the old town. An undo's search may also miss a way round that the rules would allow.
- The house that has to leave first may have to arrive last. That takes a bay, and nothing proves that there's a place for one that the others can get round.
- A house can wait for another whose last open way it would close, while that one has to arrive after it. The planner tries to avoid that, but a choice or a new street can bring it about. A red ring then asks for another street.
- A red ring can stay on a house until the planner next tries it, even after a new street has reached it.
- A street gets no warning if even one of its lots can be reached, though the street itself joins nothing.
- Warnings can pile up over the controls, until they fade a few seconds later.
- Nothing proves that the town accepts a lot or a bay for a house, that the planner asks for the moves that the town would allow, or that a call ends without a panic.
- The proofs end at each house's position in centimeters, and say nothing of what's drawn. Tractors and trees are scenery, and no rule keeps them out of anything.

## The code

It's all in site/src.

- rules/ has the proved town, in whole numbers. Its claims are in town.stet, queue.stet and promises.stet, and access.stet searches for open ways.
- plan/ proposes moves, which the town may refuse. planner.stet does the chores, first_pick.stet has what a flag does to them, and choice.stet judges a chosen lot.
- works.stet and undo.stet have the works and their claims. world.stet runs everything with the river and the surveyor, and has the claims on undos and choices.
- app.stet is the page, game.stet its state, and hand.stet its pointer and cursor. draw/ paints the valley, starting from scene.stet.
- A module's tests are beside it. moves/ plays whole towns, and page/ works the page. They share places.tests, playing.tests, viewer.tests, rules/sketch.tests and rules/flood.tests.

The page uses Stet's look, icons, dialog, toasts, tooltips, shortcuts, extra/gestures and the buttons of extra/zoomable. It leaves out `Zoomable` itself, which zooms a finished picture and takes drags for panning. Here the GPU redraws at each zoom, and a drag may be laying a street. It also leaves out extra/undo, which puts back a whole earlier value. Here the houses, the river and the surveyor have moved on since.
