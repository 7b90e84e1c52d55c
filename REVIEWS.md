# Reviews

## 2027-01-08, after Undo

Spots are (column, row), and times are the valley's.

### What I tried

- In a native build of the world's code, some 2,400 moves. They had random works, undos, choices and flags, ten minutes of neglect, or lots chosen for neighbors on the riverbank. None panicked. Apart from the roads below, only town 73 failed to finish.
- In 120 of those, 7,549 undos, of which 344 sent houses round. My own checks found no houses that overlapped, and none with a route that was cut off.
- With every house flagged, the slowest frame took 9 ms, and a work with its undo 94 ms, both natively.
- In Chromium, 300 random taps, drags and keys, Undo pressed over and over, keys while a dialog is open, another town in the middle of a line, and phones 320 to 390 px wide or on their side.

I found nothing wrong in what Undo takes back, and broke no proved rule.

### Bugs, worst first

1. **Two chosen lots can stop the surveyor for good.**
   - Input: open town 73, with the surveyor on, and pause. Lay a street from (70, 24) to (70, 14). Choose (69, 19) for the Hayfield villa at (9, 17), and (69, 21) for the Pemmore manor at (13, 17). Both are accepted. Hurry, and leave it alone.
   - Right answer: all 276 houses get home. The help says "Leave it alone and the surveyor takes over", the room is 549, and ordinary streets are all that's needed. README.md promises no finish, but none of the gaps that it names is the surveyor's leaving such a street unlaid.
   - What it did: on the page, 273 were home at 10 minutes, and still at 30. The foreman says "Drag a new street to the red rings: no lane left for 2 houses.", and the surveyor never does. Natively, I then laid (10, 16) to (14, 16) myself. The foreman asked for a street in the east, and the surveyor didn't lay that in another 25 minutes. Once I had laid (92, 24) to (96, 24) and (58, 4) to (58, 0), the town finished within a minute.
   - It also stops if (69, 19) is chosen for the Faircott villa at (11, 17) in place of the Hayfield. Then the first of those streets is enough.
2. **A line that's begun in one town is laid in the next.** This is small, since Undo takes it back.
   - Input: pause, press W ten times, E, and D six times. By the keyboard, press Another town and then Start. Press E once.
   - Right answer: that E starts a line, and lays nothing. The old line was left with its town.
   - What it did: it laid the old line as a street in town 2, and said "No house can get there until it's joined to a road."
3. **On a narrow phone, the top controls run into each other.** This is small too.
   - Input: open the page on a touch screen of 360 by 640, or 320 by 568.
   - Right answer: the label and the counts can be read, as they can at 390 px.
   - What it did: the Pause button covers "Surveyor", leaving "Surve" at 360 px and "S" at 320 px. At 320 px the count of houses home is also cut off, and the panel of controls runs off the screen.
4. **Warnings pile up over the controls.** This is small too, and clears in 5 s.
   - Input: on a touch screen of 667 by 375, ask for an undo six times within 5 s, with nothing to undo.
   - Right answer: Undo stays clear, so that it can be pressed again.
   - What it did: each press added another "Nothing to undo.", and from the sixth they covered Undo. At 1095 by 615, eleven of them covered most of the new ground and the zoom buttons.

### For the owner to decide

README.md names or allows each of these, but they could hurt a player.

- **A stray street soon can't be undone, and then nor can any work before it.** That's the slip that Undo was asked for. In town 1, playing, the street from (70, 24) to (70, 14) got "A house has a lot there." after 10.6 s if it was laid at the opening, after 1.5 s if a minute in, and after 0.7 s if two minutes in. Should Undo take a lot back from a house that hasn't left, or skip such a work?
- **Roads that are allowed can stop a move.** As a town opens, order roads from row 0 to row 48 in columns 38, 42 and so on to 94. Towns 4, 5 and 7, of the first eight, stop with 1, 5 and 6 houses left, while the foreman asks for a street. Undoing the eight roads that were laid let each one finish, but the foreman never suggests that.
- **Undo can take the only lane of a house that has no route yet, even if its lot is saved.** In town 4, play 400 s with the surveyor off, and pause. Lay (70, 24) to (70, 14), choose (71, 15) for the marooned house at (7, 3), and lay (8, 2) to (14, 2), which joins it to its lot. Undo is carried out, and it's marooned again.
- **Undo can take the only road to houses that are home.** In town 1, lay a street from (70, 18) to (70, 12), and a road to it from (70, 24). Once the move is over and houses live there, Undo takes the road.
