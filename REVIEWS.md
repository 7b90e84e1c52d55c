# Reviews

## 2027-01-08, after Undo

Spots are (column, row), and times are the valley's.

### What I tried

- In a native build of the world's code, some 2,400 moves. They had random works, undos, choices and flags, ten minutes of neglect, or lots chosen for neighbors on the riverbank. None panicked. Apart from the roads below, only town 73 failed to finish.
- In 120 of those, 7,549 undos, of which 344 sent houses round. My own checks found no houses that overlapped, and none with a route that was cut off.
- With every house flagged, the slowest frame took 9 ms, and a work with its undo 94 ms, both natively.
- In Chromium, 300 random taps, drags and keys, Undo pressed over and over, keys while a dialog is open, another town in the middle of a line, and phones 320 to 390 px wide or on their side.

I found nothing wrong in what Undo takes back, and broke no proved rule.

### Bugs, worst first

1. **Two chosen lots can stop the surveyor for good.**
   - Input: open town 73, with the surveyor on, and pause. Lay a street from (70, 24) to (70, 14). Choose (69, 19) for the Hayfield villa at (9, 17), and (69, 21) for the Pemmore manor at (13, 17). Both are accepted. Hurry, and leave it alone.
   - Right answer: all 276 houses get home. The help says "Leave it alone and the surveyor takes over", the room is 549, and ordinary streets are all that's needed. README.md promises no finish, but none of the gaps that it names is the surveyor's leaving such a street unlaid.
   - What it did: on the page, 273 were home at 10 minutes, and still at 30. The foreman says "Drag a new street to the red rings: no lane left for 2 houses.", and the surveyor never does. Natively, I then laid (10, 16) to (14, 16) myself. The foreman asked for a street in the east, and the surveyor didn't lay that in another 25 minutes. Once I had laid (92, 24) to (96, 24) and (58, 4) to (58, 0), the town finished within a minute.
   - It also stops if (69, 19) is chosen for the Faircott villa at (11, 17) in place of the Hayfield. Then the first of those streets is enough.
2. **A line that's begun in one town is laid in the next.** This is small, since Undo takes it back.
   - Input: pause, press W ten times, E, and D six times. By the keyboard, press Another town and then Start. Press E once.
   - Right answer: that E starts a line, and lays nothing. The old line was left with its town.
   - What it did: it laid the old line as a street in town 2, and said "No house can get there until it's joined to a road."
3. **On a narrow phone, the top controls run into each other.** This is small too.
   - Input: open the page on a touch screen of 360 by 640, or 320 by 568.
   - Right answer: the label and the counts can be read, as they can at 390 px.
   - What it did: the Pause button covers "Surveyor", leaving "Surve" at 360 px and "S" at 320 px. At 320 px the count of houses home is also cut off, and the panel of controls runs off the screen.
4. **Warnings pile up over the controls.** This is small too, and clears in 5 s.
   - Input: on a touch screen of 667 by 375, ask for an undo six times within 5 s, with nothing to undo.
   - Right answer: Undo stays clear, so that it can be pressed again.
   - What it did: each press added another "Nothing to undo.", and from the sixth they covered Undo. At 1095 by 615, eleven of them covered most of the new ground and the zoom buttons.

### For the owner to decide

README.md names or allows each of these, but they could hurt a player.

- **A stray street soon can't be undone, and then nor can any work before it.** That's the slip that Undo was asked for. In town 1, playing, the street from (70, 24) to (70, 14) got "A house has a lot there." after 10.6 s if it was laid at the opening, after 1.5 s if a minute in, and after 0.7 s if two minutes in. Should Undo take a lot back from a house that hasn't left, or skip such a work?
- **Roads that are allowed can stop a move.** As a town opens, order roads from row 0 to row 48 in columns 38, 42 and so on to 94. Towns 4, 5 and 7, of the first eight, stop with 1, 5 and 6 houses left, while the foreman asks for a street. Undoing the eight roads that were laid let each one finish, but the foreman never suggests that.
- **Undo can take the only lane of a house that has no route yet, even if its lot is saved.** In town 4, play 400 s with the surveyor off, and pause. Lay (70, 24) to (70, 14), choose (71, 15) for the marooned house at (7, 3), and lay (8, 2) to (14, 2), which joins it to its lot. Undo is carried out, and it's marooned again.
- **Undo can take the only road to houses that are home.** In town 1, lay a street from (70, 18) to (70, 12), and a road to it from (70, 24). Once the move is over and houses live there, Undo takes the road.

## 2027-01-08, a second look

This looks where the review above didn't, and doesn't repeat its bugs. Spots are (column, row), and times are the valley's, from when the town opens.

### What I tried

- In a native build of the world's code, I flagged each standing house of towns 1 to 5 by itself, and compared its time with the one that it has unflagged.
- Some 2,500 whole native moves, which all finished within 15 minutes, with no panic. They were towns 1 to 700 left alone, twelve layouts (grids, spirals, streets through the old town, fields full of bays) in twelve towns, each flag in town 1, 200 moves with the surveyor off and a player who does just what the foreman asks, and 1,200 with lots chosen for parked, wide or marooned houses.
- The built site in Chromium. Towns 1 to 4 finish when they do natively, to within 5 s. While hurrying through town 1 at 10 frames a second, the slowest frame's script took 76 ms. I timed no drawing, since there's no real GPU here.
- Keys after each kind of control has had the focus, Caps Lock, Ctrl+Shift+Z, pinches and canceled touches with a tool in hand, a drag that ends on a panel, dark mode, and a selected house's panel in 15 windows from 375 to 3440 px wide.

I saw each bug below on the page. None breaks a claim, though bug 3 goes against what a player would take a proved rule to mean.

### Bugs, worst first

1. **A house is set down where it cuts off a waiting house's only route to its saved lot.** README.md names this gap, which the review above didn't reproduce.
   - Input: in town 4, switch the surveyor off, play for 400 s, and pause. Lay a street from (70, 24) to (70, 14), and choose (71, 15) for the Greencroft townhouse at (7, 3), which has a red ring. Drag a street from (58, 0) to (8, 4), which runs along row 0, and another from (58, 0) to (58, 4). The townhouse now has just one way to its lot, with no house or corner in the way. Play for 60 s.
   - Right answer: that way stays open until the townhouse has passed. SPEC.md says "No house is set down where it would cut off a waiting house's only route to its lot", and this house has a lot.
   - What it did: a second later, the 9 m Northwood manor set out for (41, 1), on the new street, and it was home there within the minute. The 7 m townhouse can't pass it. It kept its red ring throughout, and "It needs a new street to join it to the roads.", so the street that the foreman asked for did it no good. Natively, the town finished once the surveyor was switched on.
2. **A flagged house can wait for minutes while unflagged ones set off, and get home later than it would have with no flag.**
   - Input: as town 1 opens, switch on Send first for the Ashford bungalow at (31, 29), and leave it alone.
   - Right answer: it leaves soon after it has a route and is waiting for no house, ahead of unflagged ones. README.md says that Send first "hurries it", and that it "gets home sooner".
   - What it did: from 21 s to 163 s it said "It's waiting for a trailer and a gap in the traffic." Meanwhile 111 unflagged houses set off, there was always a free trailer, and the foreman never named it. It got home at 199 s. With no flag, it's home at 149 s.
   - In town 5, the Wincott townhouse at (21, 43) is home at 84 s with no flag, and at 216 s with one. Of the 1,241 houses that I flagged, 38 had such a wait of a minute or more, and 29 got home over 10 s later for being flagged.
3. **After a zoom, E lays a different street from the one that was previewed.**
   - Input: as town 1 opens, in a window of 1095 by 615, pause. Press D 25 times, W 7 times, E, and W 4 times. The line now runs from (70, 18) to (70, 14). Press + twice, which leaves the cursor out of sight, and then E.
   - Right answer: that line is laid, or nothing is. README.md says that a work does just what its preview lists, and no key has moved the cursor.
   - What it did: with no preview or warning, it laid a street from (70, 18) west to (46, 18), and on south to (46, 26). After 17 s of play, Undo said "A house has a lot there."
4. **A street that's joined to nothing can get no warning.** This is small.
   - Input: as town 1 opens, pause, and lay a street from (42, 26) to (42, 12).
   - Right answer: "No house can get there until it's joined to a road.", as the same street gets in column 40. README.md says that the page warns of a work that isn't joined to the valley's roads.
   - What it did: it said nothing. The street touches no lane, and of its 14 lots only (43, 25) can be reached, from the bay's track.

### For the owner to decide

- **Should a house that has no lot at all keep its only lane too?** In bug 1, the townhouse at (7, 5), which has none, is cut off by the same manor. SPEC.md speaks of a route "to its lot", and README.md allows this, but the player has laid the street that the red ring asked for, and is asked for another.

I didn't try the named gap in which a way in or out joins a road that leads nowhere.
