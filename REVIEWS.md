# Reviews

## 2027-01-09, of dc9b55c

One small bug was found. Put back and the brief's three rules held in all that was tried.

### What was tried

All in Chromium on Linux, with a GPU in software, and most of it with the drawing off.

- 400 random strokes, settings, spells of play and presses of Put back, on ten random lands. The cards
  were compared with a separate model of hearing, routes, interference and strain. After each Put back,
  so were the land, the numbers, the piles, the misses and the figures.
- Ctrl+Z with Caps Lock, on a Russian keyboard, on a slider, in a menu, in a dialog and during a drag.
  Drags that end over the dock, outside the window, under the guide, in a pinch or by a canceled touch.
- Two tabs, a killed browser, and kept text that's cut short, empty or outside the limits.
- 160 sensors and 60 hills as a line, a cluster and a cluster behind a line, under each sharing.
- 24 windows from 320 by 568 to 1,920 by 1,080, with all seven figures. No control or figure overlapped
  another or left the window.
- Misses in fair weather at a strain of 100% or less, on the scenes and on 238 random lands. The worst
  land missed 9% of its readings, at a strain of 94%.

### Bugs

1. **A quick drag of Remove leaves sensors that it passed straight over.**
   - Input: on Open grass, have sensors 100, 200, 300, 400 and 500 m east. At 390 by 800 and 60 frames a
     second, choose Remove, and swipe a finger evenly from the first mast to the last. That's 100 px, and
     take 240 ms over it.
   - Right answer: all five go. The hint says "Sweep up sensors", the ticket's second case takes a row in
     one drag, and the same swipe in 480 ms does take all five.
   - What it did: the one at 200 m stayed. With a mouse at 1,280 by 800, the same drag at 40 px a frame
     left the one at 300 m, and at 20 px a frame left none. Nothing is lost, and Put back still works.

### For the owner to decide

1. **On a phone, a tap to read a sensor's card can move it, and end Put back.** With the row above, remove
   the one at 500 m, choose Move, and tap the one at 200 m with a finger that slips 1 px. It goes to
   204 m, that's kept, and Put back is disabled. Should Move allow a little slip, as Remove does?
2. **The click that closes Settings also uses the tool.** Remove a sensor, choose Sensors, open Settings,
   and click the grass to close it. That plants a sensor, so Put back is disabled.
3. **A sensor comes back without its readings,** though the ticket says "as if it had never been
   removed". One at 600 m that held 8 came back holding 0, and By hand stayed at 8. README.md says so,
   and gives the reason: each reading is delivered just once.
4. **A yes to a scene also covers land that the question didn't name.** On changed land, pick Spiral, and
   leave the question open. Plant a sensor in a second tab, and then press Replace in the first. The
   second tab's change is no longer kept, though the question spoke of no other tab.
5. **A full sensor's card says that new readings are "on hold".** They're missed, and never taken later.
6. **A killed browser loses the latest changes,** as README.md says. Three sensors that were planted 2 s
   before the kill were gone.
7. **The largest piles slow the page,** as README.md says. A line of 160 sensors that read every 3 s held
   87,000 readings after an hour. A frame then took about 100 ms with the drawing off, and had taken
   about 20 ms in the first five minutes.

An older tab can also overwrite another's land without asking: one press of Turns by load in a tab on
Homestead lost three planted sensors. The ticket says that this stands.
