# Taking Turns on the Prairie

This page is for planning a weather survey. Sensors on a prairie pass their readings by radio, hop by
hop, to the base, which is a red barn. Two radios that speak near the same listener ruin each other's
messages, so the program builds a relay tree and packs its links into a repeating round of time slots.
You place the sensors, the base and the hills, and it shows whether every sensor can keep up.

Each slot has a color, and its speakers send rings of that color through the grass. Each reading is a
bead, and beads pile up at the relays that everyone depends on. Storms drift through and set off a rush
of blue readings, and day turns to night.

## Running it

    stet run

Then open http://127.0.0.1:8080 in a browser that has WebGPU.

### An example: relieving Homestead's bottleneck

A first visit opens the scene Homestead, which has 71 sensors and a round of 12 slots.

1. Look at **Strain**, at the top. It's 129%, and the page says "Sensor 2 can't keep up. These turns
   need an interval of 18 s or more."
2. Point at **Strain**. Sensor 2 is spotlighted, and its card says how many others it relays for.
3. Choose **Turns as needed**, in the dock at the bottom. The busiest relays get extra turns, so the
   round grows to 14 slots. Strain falls to 75%, and the sentence goes away.
4. To take the sentence's advice instead, choose **One turn each**, open **Settings**, and slide the
   interval to 18 s. The round has 12 slots again, and Strain is 100%.

### The controls

- The tools move things, scatter sensors, place the base, raise hills and ridges, call storms, and
  remove sensors or hills. The plan follows at once. **Put back** undoes a slip of Remove.
- Point at a sensor to see its reach, its route and who it takes turns with. Point at a slot in the
  dock's strip to see who shares it.
- The dock also opens six scenes, sets the radios' range, pauses, steps a slot at a time, and shows the
  whole scene again after you've panned or zoomed. T goes through the three ways of sharing turns, and
  `?` opens How it works, which lists the keys.
- Without a mouse, Tab to the crosshair. The arrows move the prairie under it, + and - zoom, and Enter
  is its button.

## What is proved, and what is only tested

The brief, SPEC.md, gives three rules. They're proved for any sensors and hills, however turns are
shared, and through any change to the land or the interval.

1. **No two links in the same slot interfere at either receiver.** No receiver is speaking, or is sent
   two messages, or is within the noise of any speaker but its own. A link only gets a new slot if it
   would interfere in every earlier one.
2. **Every sensor with a path to the base gets a turn in each round.** If the plan changes partway
   through a round, the round goes back for any sensor that has a route and hasn't spoken. So long as
   any sensor has a route, that round ends within two passes of the slots after the last change, and
   each later round takes one pass.
3. **Each reading is held in one place until it's delivered exactly once.** It's proved that a reading is
   either in just one pile or has been delivered just once. That it does arrive in the end is only
   tested. This holds within one survey, since a reload or a new scene drops the readings that wait.

**The proofs cover what's worked out, and not the page that asks for it and shows it.** So it's only
tested that each control makes the change that it should, to the thing that's pointed at, and that
slots are played and readings are asked for at the right times. So are the weather, the beads, the
page's text and the picture. Each subject below says which of its own rules are proved.

Making a plan, playing a slot and each change to a survey are proved to finish. They can only crash if a
number overflows, which 160 sensors come nowhere near, or if they're asked for something senseless, such
as removing the base. Both are checked on every call. The code that runs the tools and the time isn't
proved to finish or to be free of crashes. The proofs say nothing about a call that crashes or never
finishes, and they take Stet's own library on trust.

    stet prove             # proves the claims
    stet test --scripts    # runs the tests, which need Chromium and Python, in about 12 minutes

## The rules

There can be 160 sensors and 60 hills, up to 1,500 m each way from the middle. A hill's radius is 20 to
160 m, and the radios' range is 100 to 320 m. The interval, which is the average wait between one
sensor's readings, is 3 to 40 s. A slot lasts 0.9 s.

### Radios and routes

These are proved:

- A radio is understood out to its range, and is noise for half as far again, with no rounding. If one
  radio hears another, it's heard by it too.
- A hill blocks both speech and noise, unless one of the two radios is on its summit, the inner half. It's
  in the way if the straight path between them crosses it at a point that's nearer its top than either
  radio is, so a radio on a slope can still speak away from the hill.
- A sensor's route has the fewest hops, and it picks the nearest of the relays that are a hop closer. A
  relay's dependents are the sensors whose routes pass through it.
- The slots that are listed for a sensor are just those in which it speaks. The neighbors that it takes
  turns with are just those that could never share a slot with it.
- The plan depends on the land, the range, the sharing and the interval alone, and not on the time or on
  the changes that led to them.
- The land, the sharing and the interval don't change each other, and adding or removing a sensor keeps
  the hills and the range. No such change moves the round on or touches a reading, except to deliver
  those of a sensor that's removed.

### Strain, and the three sharings

These are proved:

- **A sensor's strain is what it must send in a round, divided by what its turns in that round can carry.**
  It must send, for itself and for each dependent, the round's seconds divided by the interval. A turn
  carries 12, or 8 if the sensor relays for nobody, since its pile is full at 8. Strain is rounded up to
  a whole percent, and a sensor that's cut off has none.
- The bottleneck is the most strained sensor, or the lowest number on an exact tie. It can't keep up just
  when it's above 100%. The interval that's suggested then is the shortest whole one at which the same
  turns would do, if any up to 40 s would.
- **One turn each** gives one turn to each sensor that has a route. **Turns by load** gives a relay an
  extra turn for every six dependents.
- **Turns as needed** is at 90% or less whenever either other sharing is, and above 90% it's never more
  strained than either. If One turn each gives 90% or less, it has just those slots. Otherwise, if Turns
  by load does, it has no more slots than that.

These are only tested:

- A sensor's card shows its strain. The figure Strain shows the bottleneck's, or a dash if no sensor has
  a route. Pointing at the figure, focusing it or tapping it spotlights the bottleneck, with its card.
- Above 100%, the figure warns, and the bottleneck is marked on the land. A sentence names it, and
  suggests an interval or says that even 40 s won't do. All of this follows each change, paused or not.
- Turns as needed can do better than both others, and the scenes' rounds are short. It starts from the
  better of the two, and tries giving each sensor the turns that it would need in a round of One turn
  each's length, then in the longer round that those make, and so on. Short of 90%, it only takes a
  longer round that gets down to 100%, or takes a tenth off the strain. So moving the interval can change
  its plan, even partway through a round.

### Readings

These are proved:

- A turn moves the readings that have waited longest in its sender's pile, up to 12, to its relay, and a
  slot moves no others. So a sensor that's cut off keeps its readings.
- **Every reading that's due is either taken or missed, and never both.** It's missed just when there's a
  full pile on its sensor's route, which for a sensor that's cut off is its own. A pile is full at eight
  for each sensor that it serves, counting its own.
- A miss adds one to Missed, and to its sensor's own count, which follows the sensor to a new number.
  Nothing else changes Missed, not even removing a sensor.
- **Every reading that's taken is counted in just one of Waiting, Delivered and By hand.** Only a slot adds
  to Delivered. A removed sensor's readings are carried to the base by hand, which is their one
  delivery. By hand starts at 0 in each survey, and nothing else adds to it.

These are only tested:

- A survey has already run for 200 s when it opens, and Missed and Delivered count that time. Missed and
  By hand are only shown above 0, and a sensor's card gives its own misses.
- A sensor takes a first reading as soon as it's planted. One that's cut off blinks red.
- Delay is the average for the readings that came in by radio in the minute up to the latest one.
- Piles stop growing, and The pass misses few readings under Turns as needed.

### The tools

These are proved:

- No tool changes the range, the sharing or the interval, or goes past the limits on sensors and hills.
  Only Remove takes any away, and it takes one at most as it's first pressed. When a sensor is removed,
  the last one takes its number.
- A press of Move changes nothing until the page has said that it's a drag.
- **The layout never changes while the page can't draw it.** Each tool, setting, sharing, scene and Put back
  first checks that the page is being drawn, and changes no layout and calls no storm if it isn't.

These are only tested:

- **Tapping something with Move never changes the land or disables Put back.** A press is a drag once it
  has strayed more than 8 px from where it began for a finger or a pen, or 3 px for a mouse. From then on
  the thing follows exactly, even back inside that distance.
- **What a drag of Remove takes depends on its path, and not on its speed.** It takes what it passes over,
  in the order that it meets them, and nothing that it goes around. It takes hills if it began on one,
  and otherwise sensors. The rest of a click takes nothing more. The crosshair goes straight from one
  step to the next, and a view that jumps under the pointer is no part of the path.
- **A click, tap, drag or pinch on the prairie that closes Settings does nothing else,** whatever the tool.
- The page counts as not being drawn from the loss of the GPU until the picture is back, so even a yes to
  a scene does nothing then. A drag that's under way ends at the loss, and what it had done is kept.

### Put back

These are proved:

- **Put back gives exactly the base, sensors, numbers and hills that were there before the last click or
  drag of Remove that took anything. It never changes the range, the interval or the sharing.**
- A sensor that stayed keeps its pile, its misses and its turn, and gets its own number back.
- A sensor that comes back has its misses, but an empty pile. Its readings have been delivered, so By hand
  doesn't fall. It only counts as having had its turn if it spoke in the round that's still going on.
- It goes back one step only. There's nothing to put back in a new survey, once it's been used, or once a
  tool has changed the land in another way, even by a drag that comes back to where it began. Time,
  settings, the sharing and a click that changes nothing don't take it away.

These are only tested:

- Its button is disabled just when there's nothing to put back, and Ctrl+Z and Cmd+Z press it too. It
  works paused or playing, with any tool chosen. A storm doesn't disable it, and isn't reversed.
- The page knows where each click or drag begins and ends. During one, Put back does nothing, though its
  button stays enabled. That goes even for one that only calls a storm or moves the view.
- A sensor that comes back takes no first reading. The land is kept, and still counts as tool-changed.

### Scenes, and keeping a layout

A layout is the base, each sensor's place and number, the hills, the range, the interval and the sharing.
These are proved:

- A layout that's written as text reads back the same, and starts a survey that has it. No text reads as
  a layout that's outside the limits.
- **Land that a tool has changed is never replaced by a scene without its user's yes.** The menu only opens
  a scene after a yes, or after checking both this tab and what's kept and finding no changed land.

These are only tested:

- Those checks give the right answers, even for the ticked scene, after a reload, or for land that another
  tab has kept. Declining, or Escape, changes nothing. An untouched scene is replaced without asking, and
  storms, settings and the sharing don't touch it.
- Opening a scene starts a new survey, with that scene's range and an interval of 14 s. It keeps the
  sharing, the speed and a pause.
- **A layout comes back from a reload just as it was left,** with the same relay tree and the same slots.
  A change is kept by the time that its click or drag ends, paused or not.
- A reload starts a new survey on that layout, and moves or turns nothing to suit the window. It keeps the
  scene's tick, but not the readings, the counts, the weather, the tool, the speed, a pause or the view.
  A first visit opens Homestead with One turn each, and keeps that at once.
- If what was kept can't be read, or is outside the limits, the page opens Homestead and says so. It leaves
  what was kept alone until the next change. If the browser won't keep anything, the page still works,
  and says that the layout isn't being kept.
- With two tabs, the later change is the one that's kept, whole. Neither tab's land changes under its
  user, and a tab that's only opened or left running overwrites nothing.

### Fitting the window

These are only tested:

- Opening the page, resizing the window and Show the whole scene all show the base and every sensor, clear
  of the figures, the sentence and the controls. Room is kept for figures and a sentence that come later.
- **On a sideways touch screen of 640 by 280 or more, a card is in the window and clear of the dock.** The
  whole scene gets at least a third of the window's height, and every figure and control is within reach.
- On such a screen that's up to 680 px high, the dock keeps to two rows, the card stands on it, and the
  hint is cut off after two lines. At 420 px or less, the title and the notes in Settings give way.

## Known limits

- Strain is an average, and counts neither rain nor piles. So chance or rain can still fill a pile
  below 100%.
- No sharing is sure to find the shortest round. Turns as needed cuts its search short to keep a drag
  smooth, so with many sensors it can miss a round that would do. Short of 90%, its round can be several
  times as long as by load.
- Under Turns as needed, the sentence's interval may not end the overload, since the turns change with
  it. That happens on Lookout at 320 m and 6 s.
- Turns by load helps where branches meet at a few relays, but along a chain it can lengthen the delay.
  On Spiral the round goes from 6 slots to 18, and the delay about triples.
- Piles have no fixed limit, and the largest slow the page. One line of 160 sensors that read every 3 s
  holds nearly 90,000 readings after an hour, and each is a bead that's moved on every frame.
- The plan is made again for each sensor that Remove takes, so one move that took all 160 held up the
  page for half a second. A plan for 160 sensors took about 3 ms under Turns as needed. On the worst
  land that was tried it took 16 ms, or 12 ms by load.
- If one sensor is removed and another is planted between two frames, the new one can miss out on its
  first reading.
- While the survey is paused, a removed sensor's beads and rings stay.
- A full sensor's card says "on hold" of readings that are missed.
- Dragging the barn by its tower drags the hill behind it.
- A pinch whose fingers land over 120 ms apart uses the tool.
- Only a scene asks about another tab's land. A tool, a setting or the sharing is kept in place of that
  land without asking, until the other tab's next change.
- A yes to a scene also covers what another tab changed while the question was open.
- On a phone, Replace can appear under the finger that picked a scene.
- A browser that's killed, and not closed, may lose the last minute's changes.
- How it works lists no keys at 768 px wide or less.
- On an upright phone, slots are too narrow to tap. A sideways one under 640 by 280 may not fit the page.
- A card, or the crosshair's line of help, can lie over some sensors. On a sideways phone, a card that
  lists dozens of slots grows wider, and can lie over the figures.
- In a short window with a mouse, a card can go under the dock.
- The page has only been run in Chromium, with a GPU that's drawn in software and an emulated touch
  screen. It hasn't been tried with a real one of either, or with a pen.

## The code

| In site/src | What it has | Start with |
|-|-|-|
| rules/ | The land, the tree, the slots, the strain, the round and the readings, in whole numbers | survey.stet |
| world/ | Time, weather, beads, scenes and tools, none of which needs a GPU | world.stet, and hand.stet for the tools |
| draw/ | The shaders | picture.stet, which puts a frame together |
| page/ | The canvas and the controls | state.stet, which makes every change, and press.stet for the mouse, fingers and crosshair |

Most claims are in rules/ and world/, and those about the whole page are in app.stet. Tests are beside what
they test, and share the helpers.tests files. The script in test/ drives the built page.

The page uses Stet's look, icons, menus, dialog, tooltips, shortcuts and gestures. It leaves these parts:

- extra/zoomable scales a picture that has edges, but the GPU draws the prairie afresh for each view, and
  a drag usually belongs to a tool.
- extra/tree_view isn't needed, since the relay tree is drawn on the land.
- A toast from widgets/toasts about the kept layout would cover the sensors or the dock, and couldn't be
  taken back once keeping works again.
- extra/undo brings back a whole earlier value, but Put back has to leave the time, the readings and the
  settings as they are now.
