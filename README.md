# Moving the Whole Town

A river is eating an old town, so its 270 or so houses ride trailers across the fields to new ground. A planner gives each house a lot and works out who has to go first. It frees boxed-in houses, fills each street from its far end, and parks a house that's in the way but can't go home yet. The river takes the foundations that are left behind. A move takes about seven minutes, over three days and nights.

    stet run     # serves it at http://127.0.0.1:8080, for a browser that has WebGPU
    stet prove   # proves the rules
    stet test    # takes a few minutes, since the page is drawn without a real GPU

## What you can do

- **Drag out a street.** Lots are staked along it, and houses set off for them. A **road** has no lots, which leaves room for wide houses.
- **Widen a corner.** Red bollards stop any house over 7 m, and a yellow ring means that one is waiting.
- **Add a parking bay** in the fields. A blue ring marks a house that wants one, and a red ring one whose lane the river has taken.
- **Tap a house** to see its route and what it's waiting for, or to follow it with the camera. Pan, zoom, pause and hurry as you like.
- **Just watch.** A surveyor does the works whenever you leave off for 20 seconds, unless you switch that off.

## The rules

Houses are square, from 5 m to 10 m wide, and a roof's color tells its width. A trailer keeps to the middle of its lane, 7 m from the middle of the lots on each side. So one house can pass another only if their widths add up to 14 m or less.

These are **proved** of every town, whatever the planner, the surveyor, the river or the player does (site/src/rules/town.stet and promises.stet):

- Every house is on exactly one lot or trailer, and no two share either. A parking bay counts as a lot. No move adds, loses or resizes a house, or makes one jump.
- No house enters a gap narrower than itself. No two houses overlap, whether standing or rolling, on a beat of the clock or at any hundredth of one. A trailer's route is all lanes that have room for its house.
- No house is set down where it would cut off another from its lot. Once a house has been given a lot, it keeps that lot, and always has a route there that's clear of every house that has been set down or is on its way to be. The route may pass houses that are still on their old lots, and then it waits for them to leave.

A house that has no lot yet has no such route, so the river can take its lane, or the new streets can fill up without room for it. Another street puts that right.

The proofs say that nothing bad happens, and a town that never moved would satisfy them. These are **only tested**:

- That houses do move, in a sensible order, and that the whole town gets home. The tests finish five towns, two of them after a player's random scribbles, and check by a separate flood fill that nobody is cut off. Some layout may yet defeat the surveyor.
- The works, the river, the camera, and the words and counts on the page.
- The picture. Tests look in it for houses, tractors, foundations, lanes, lots, bays, the river, sandbags, trees, shadows, sheep, dust, smoke, lamps, fireworks, routes and yellow rings. Tractors and trees are scenery, and no rule keeps them out of anything.

## The code

It's all in site/src. rules/ has the proved town, in whole numbers. plan/ proposes moves, which the town may refuse. world.stet runs those with the river and the surveyor, and draw/ paints the result, starting from scene.stet. app.stet is the page, game.stet its state, and hand.stet its pointer.

The page uses Stet's look, icons, dialog, toasts, tooltips, shortcuts, extra/gestures and the buttons of extra/zoomable. It leaves out `Zoomable` itself, which zooms a finished picture and takes drags for panning. Here the GPU redraws at each zoom, and a drag may be laying a street.
