# Reviews

## 2027-01-09, of dc9b55c

One small bug was found. Put back and the brief's three rules held in all that was tried.

### What was tried

All in Chromium on Linux, with a GPU in software, and most of it with the drawing off.

- 400 random strokes, settings, spells of play and presses of Put back, on ten random lands. The cards
  were compared with a separate model of hearing, routes, interference and strain. After each Put back,
  so were the land, the numbers, the piles, the misses and the figures.
- Ctrl+Z with Caps Lock, on a Russian keyboard, on a slider, in a menu, in a dialog and during a drag.
  Drags that end over the dock, outside the window, under the guide, in a pinch or by a canceled touch.
- Two tabs, a killed browser, and kept text that's cut short, empty or outside the limits.
- 160 sensors and 60 hills as a line, a cluster and a cluster behind a line, under each sharing.
- 24 windows from 320 by 568 to 1,920 by 1,080, with all seven figures. No control or figure overlapped
  another or left the window.
- Misses in fair weather at a strain of 100% or less, on the scenes and on 238 random lands. The worst
  land missed 9% of its readings, at a strain of 94%.

### Bugs

1. **A quick drag of Remove leaves sensors that it passed straight over.**
   - Input: on Open grass, have sensors 100, 200, 300, 400 and 500 m east. At 390 by 800 and 60 frames a
     second, choose Remove, and swipe a finger evenly from the first mast to the last. That's 100 px, and
     take 240 ms over it.
   - Right answer: all five go. The hint says "Sweep up sensors", the ticket's second case takes a row in
     one drag, and the same swipe in 480 ms does take all five.
   - What it did: the one at 200 m stayed. With a mouse at 1,280 by 800, the same drag at 40 px a frame
     left the one at 300 m, and at 20 px a frame left none. Nothing is lost, and Put back still works.

### For the owner to decide

1. **On a phone, a tap to read a sensor's card can move it, and end Put back.** With the row above, remove
   the one at 500 m, choose Move, and tap the one at 200 m with a finger that slips 1 px. It goes to
   204 m, that's kept, and Put back is disabled. Should Move allow a little slip, as Remove does?
2. **The click that closes Settings also uses the tool.** Remove a sensor, choose Sensors, open Settings,
   and click the grass to close it. That plants a sensor, so Put back is disabled.
3. **A sensor comes back without its readings,** though the ticket says "as if it had never been
   removed". One at 600 m that held 8 came back holding 0, and By hand stayed at 8. README.md says so,
   and gives the reason: each reading is delivered just once.
4. **A yes to a scene also covers land that the question didn't name.** On changed land, pick Spiral, and
   leave the question open. Plant a sensor in a second tab, and then press Replace in the first. The
   second tab's change is no longer kept, though the question spoke of no other tab.
5. **A full sensor's card says that new readings are "on hold".** They're missed, and never taken later.
6. **A killed browser loses the latest changes,** as README.md says. Three sensors that were planted 2 s
   before the kill were gone.
7. **The largest piles slow the page,** as README.md says. A line of 160 sensors that read every 3 s held
   87,000 readings after an hour. A frame then took about 100 ms with the drawing off, and had taken
   about 20 ms in the first five minutes.

An older tab can also overwrite another's land without asking: one press of Turns by load in a tab on
Homestead lost three planted sensors. The ticket says that this stands.

## 2027-01-09, a second review, of 7cfafe0

Three small bugs were found, all in the page and none in the rules. The code is the same as in the review
above, so that one's bug and questions still stand.

### What was tried

The built page, in Chromium on Linux, with a GPU in software and an emulated touch screen.

- The picture: a slot's spotlight on Lookout, changes while paused, and a storm after 24 hours of the
  survey's time, over which the script's memory stayed at 4 MB. Windows up to 11,520 px wide drew with no
  error.
- Losing the GPU, Back and Forward, storage that's really full, and a tab that's frozen before its first
  frame while another changes the land.
- Phones held sideways, narrow windows, and the menus, the guide and the cards in them.
- Double clicks and taps, slow pinches, two mouse buttons at once, a held Enter, and shortcuts in the
  menu of scenes and in its question.
- Outside the page, with the rules alone: the sentence's advice under Turns as needed, on every scene at
  six ranges and every interval. Also misses on twelve lands with a cluster behind a line, at the shortest
  interval whose strain is 100% or less. The worst that was seen missed 10%, much as in the review above.

### Bugs

1. **While the GPU is lost, clicks change the land unseen, and that's kept.**
   - Input: have sensors at (100, 200), (200, 200) and (300, 200) m, and choose Remove. Lose the GPU, so
     that the page says "This page needs a browser that has WebGPU." Click the first mast, and then the
     second. Let the GPU return, and press Put back. (The loss was made by destroying the device, and
     having `requestAdapter` give none.)
   - Right answer: all three sensors are there. The page had said that it couldn't run, and had taken
     away its tools and figures, so a click shouldn't change the layout with nothing to show for it.
   - What it did: the frozen picture stayed on the screen, and the clicks seemed to do nothing. But each
     removed a sensor from the kept layout. Put back restored the second, and the first was lost.
2. **On a phone held sideways, the dock covers the card, and can leave no scene at all.**
   - Input: on a touch screen of 800 by 360, open Homestead and tap Strain. Then open it at 800 by 280,
     which allows for a browser's bars, and tap Show the whole scene.
   - Right answer: the card can be read, and the base and every sensor are shown "clear of the figures,
     the sentence and the controls", as README.md says.
   - What it did: at 800 by 360, the card's neighbors, strain and misses were under the dock, where they
     couldn't be read. The same went for 812 by 375, and for the strain and misses at 740 by 360. At 800 by
     280, all of Homestead was 2 px wide, at the foot of the sentence.
   - The dock had three rows, and was 170 px high, at widths of 690 to 720 and 780 to 830 px. Those may
     vary with the font. With a mouse it had two.
3. **In a window that's 768 px wide or less, How it works lists no keys.**
   - Input: with a mouse and keyboard, at 720 by 800, which is half of a laptop's screen, press `?`.
   - Right answer: the keys are listed. The ticket says that "How it works lists the key" for Put back,
     and README.md that "`?` lists the keys". They work there: Ctrl+Z put a hill back.
   - What it did: the guide had no Keys part, and no word of Put back or the crosshair. At 769 px it did.

### For the owner to decide

1. **Under Turns as needed, following the sentence may not end the overload.** On Lookout at 320 m and
   6 s, Strain is 117%, and "These turns need an interval of 7 s or more." At 7 s the turns are others,
   Strain is 108%, and it asks for 8 s. README.md only promises it for the same turns. It happened for 2
   of the 128 sentences that named an interval. Should it name one that's sure to do?
2. **A slow pinch uses the tool.** With Base chosen, put down two fingers 160 ms apart, and spread them.
   The base jumps to the first finger, that's kept, and nothing takes it back. Sensors, Hills and Remove
   act too. At 60 ms apart, none did.
3. **A second tap on a scene can be the yes.** At 390 by 800, Replace appears where The pass was in the
   menu. A second tap there about 0.35 s after the first was ignored, but one at 0.45 s replaced the land.
4. **Dragging the barn by its tower drags what's behind it.** On Lookout at 1,280 by 800, with Move, press
   the tower 35 px above the barn's middle, and drag 100 px. The barn stays, and its hill moves 145 m.
5. **While paused, a removed sensor leaves its beads, rings and lit link on the grass.** Press Next slot,
   and remove every sensor. Five beads were still drawn where the masts had been, with Waiting at 0.
