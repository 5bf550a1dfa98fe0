# Taking Turns on the Prairie

Weather sensors pass their readings by radio, hop by hop, to a red barn. Two radios that speak near
the same listener ruin each other's messages, so the program builds a relay tree and packs its links
into a repeating round of time slots. Each slot has a color, and its speakers send rings of that color
through the grass. Each reading is a bead, and beads pile up at the relays that everyone depends on.
Storms drift through and set off a rush of blue readings, and day turns to night.

    stet run    # serves it at http://127.0.0.1:8080, for a browser that has WebGPU

- Scatter sensors, place the base, raise hills and ridges, or drag any of them. The plan follows at once.
- Remove sensors or hills, and take back a slip with **Put back**.
- Point at a sensor to see its reach, its route and who it takes turns with. Point at a slot in the
  strip to see who shares it.
- Call a storm on the homestead, and then switch to **Turns by load** to drain the piles.
- Point at **Strain** to find the bottleneck, and choose **Turns as needed** to relieve it.
- Open one of six scenes, change the radios' range, pause, step a slot at a time, pan and zoom. A button
  in the dock shows the whole scene again, and `?` lists the keys.
- Without a mouse, Tab to the crosshair. The arrows move the prairie under it, + and - zoom, and Enter
  is its button.

## Slips

- **Tapping something with Move never changes the land or disables Put back.** A press moves no sensor,
  hill or barn until it has strayed more than 8 px from where it began for a finger or a pen, or 3 px for
  a mouse. From then on the thing follows exactly, even back inside that distance.
- **A click or tap on the prairie that closes Settings does nothing else,** whatever the tool. Nor does a
  drag or a pinch that begins that way.
- **The layout never changes while the page can't draw it.** From the loss of the GPU until the picture is
  back, no click, drag or key changes it or calls a storm, and nor does a yes to a scene. A drag that's
  under way ends at the loss, and what it had done is kept.
- **What a drag of Remove takes depends on its path, and not on its speed.** It takes what it passes over,
  in the order that it meets them, and nothing that it goes around. The crosshair goes straight from one
  step to the next. A view that jumps under the pointer, as when 0 is pressed, is no part of the path.

## A phone held sideways

- **On a sideways touch screen of 640 by 280 or more, a card is in the window and clear of the dock.** The
  whole scene gets at least a third of the window's height, clear of the figures, the sentence and the
  controls, and every figure and control is within reach. Smaller screens have no such promise.
- Up to 680 px high, the dock keeps to two rows, and the card stands on it. The hint is cut off after two
  lines, and at 420 px or less the title and the notes in Settings give way. A card that lists dozens of
  slots grows wider, and can lie over the figures.

## Keeping up

- **A sensor's strain is what it must send in a round, divided by what its turns in that round can carry.**
  It must send, for itself and for each dependent, the round's seconds divided by the interval. A slot
  lasts 0.9 s. A turn carries 12, or 8 if the sensor relays for nobody, since its pile is full at 8.
- A sensor's card shows its strain as a whole percent, rounded up. One that's cut off has none.
- The figure Strain is the highest, or a dash if no sensor has a route. That sensor is the bottleneck,
  and on an exact tie it's the lowest number. Pointing at the figure, focusing it or tapping it
  spotlights the bottleneck, with its card.
- Above 100%, the figure warns, the bottleneck is marked on the land, and a sentence names it. That gives
  the shortest whole interval at which these same turns would be at 100% or less, or says that even 40 s
  won't do. All of this follows each change at once, paused or not.
- Strain is an average, and counts neither rain nor piles. So chance or rain can still fill a pile
  below 100%.
- **Turns as needed is at 90% or less whenever either other sharing is. Above 90%, it's never more
  strained than either.** If One turn each gives 90% or less, it has just those slots. Otherwise it gives
  extra turns where they help, and then if Turns by load reaches 90% or less, it has no more slots than
  that. It needn't find the best round there is.
- It depends on the land, the range and the interval alone, so moving the interval can change the plan
  partway through a round. T goes through all three sharings, and a first visit has One turn each.

## Putting back

- **Put back gives exactly the base, sensors, numbers and hills that were there before the last click or
  drag of Remove that took anything. It never changes the range, the interval or the sharing.** Ctrl+Z
  and Cmd+Z press it too.
- A sensor comes back with its count of misses, and takes no first reading. One that was renumbered gets
  its own number back, and keeps its pile and its misses.
- **Its readings don't come back with it.** They were carried to the base by hand, and a reading is
  delivered exactly once. So it returns with an empty pile, and By hand doesn't fall.
- Time doesn't go back either. If it had spoken in the round that's still going on, that turn counts.
  Otherwise, if it has a route, the round waits for it.
- It works paused or playing, with any tool chosen, and the plan follows at once. During a click or drag
  it does nothing, even if that only calls a storm or moves the view.
- It goes back one step only. The button is disabled at first, once it's used, once a tool changes the
  land in another way, and after a new scene or a reload. Storms, settings, the sharing and a click that
  changes nothing don't disable it, and it doesn't reverse them.
- The land that it gives is kept like any other change, and still counts as tool-changed.

## Keeping a layout

- **A layout comes back from a reload just as it was left,** with the same relay tree and the same slots.
  The browser keeps the base, each sensor's place and number, the hills, the range, the readings' interval
  and the sharing. A change is kept by the time that its click or drag ends, paused or not.
- Opening the page starts a new survey on that layout. Readings, counts and weather aren't kept, and
  nothing is moved or turned to suit the window. A first visit opens Homestead.
- The view that the page opens with, and Show the whole scene, show the base and every sensor, clear of
  the figures, the sentence and the controls. A card, or the crosshair's line of help, can still lie over some.
- **Land that a tool has changed is never replaced by a scene without its user's yes.** Picking any scene,
  even the ticked one, asks first, and still does after a reload. It also asks if it would overwrite such
  land that another tab has kept. Declining, or Escape, changes nothing. Otherwise an untouched scene is
  replaced without asking. Storms, settings and the sharing don't touch it.
- If what was kept can't be read, or is outside the limits, the page opens Homestead and says so. If the
  browser won't keep anything, the page still works, and says that the layout isn't being kept.
- With two tabs, the later change is the one that's kept, whole. Neither tab's land changes under its
  user, and a tab that's only opened or left running overwrites nothing.

## Counting readings

- **Every reading taken in a survey is counted in just one of Waiting, Delivered and By hand.**
- Delivered means delivered by radio. A removed sensor's readings are carried to the base by hand, which
  is their one delivery. They count in By hand, and not in Delivered or Delay. That figure starts at 0 in
  each survey, and is only shown above 0.
- **Every reading that's due is either taken or missed, and never both.** It's missed if there's a full
  pile on its sensor's route, which for a sensor that's cut off is its own. Missed counts those from the
  survey's start, is only shown above 0, and isn't lowered by removing a sensor. They count in no other
  figure. A sensor's card gives its own count, which follows it when its number changes.
- Turns by load needn't always help. It does where branches meet at a few relays, but along a chain it
  can lengthen the delay. On Spiral the round goes from 6 slots to 18, and the delay about triples.
- Piles have no fixed limit, since a full one grows with the sensors that it serves. The largest case is
  a known limit: one line of 160 sensors that read every 3 seconds holds nearly 90,000 readings after an
  hour, and each is a bead that's moved on every frame.

## The rules

The brief gives three rules. They're proved for any sensors and hills, under all three sharings, and
through any change to the land or the interval. The proofs are in site/src/rules and site/src/world.

1. **No two links in the same slot interfere at either receiver.** No receiver is speaking, or is sent
   two messages, or is within the noise of any speaker but its own. A link only gets a new slot if it
   would interfere in every earlier one.
2. **Every sensor with a path to the base gets a turn in each round.** Its route has the fewest hops. If
   the plan changes partway through a round, the round goes back for any sensor that has a route and
   hasn't spoken. So long as any sensor has a route, that round ends within two passes of the slots
   after the last change, and each later round takes one pass.
3. **Each reading is held in one place until it's delivered exactly once.** It's proved that a reading is
   either in just one pile or has been delivered just once, by radio or by hand. That it does arrive in
   the end is only tested. A turn moves the readings that have waited longest in its sender's pile, up to
   12, to its relay, and a slot moves no others. This holds within one survey: a reload or a new scene
   starts another, and drops the readings that were waiting.

These are proved too, with the numbers in "Keeping up" and "Where the brief was silent":

- **Who can hear whom.** Speech and noise carry just as far as they should, and only a hill that's in the
  way stops them sooner. If one radio hears another, it's heard by it too.
- **Relays.** A sensor picks the nearest of the relays that are a hop closer. A relay's dependents are the
  sensors whose routes pass through it.
- **Turns.** A sensor with a route has one turn under One turn each, its share under Turns by load, and
  at least one under Turns as needed. The slots that are listed for it are just those in which it speaks.
  The neighbors that it takes turns with are just those that could never share a slot with it.
- **Strain.** Each sensor's is as "Keeping up" says, rounded up to a whole percent. The bottleneck has the
  highest, and the lowest number on a tie. It counts as unable to keep up just when that's above 100%.
  The interval that's suggested then is the shortest at which the same turns would do, if any up to 40 s
  would.
- **Turns as needed** is at 90% or less whenever either other sharing is, and above 90% is no more
  strained than either. If One turn each gives 90% or less, it has those same slots. Otherwise, if Turns
  by load does, it has no more slots than that. That it ever does better than both is only tested.
- **The plan** depends on the land, the range, the sharing and the interval alone, and not on the order
  of the changes that led to them.
- **Missed readings.** A reading that's asked for is either taken or missed, and never both. It's missed
  just when there's a full pile on its route. That adds one to Missed and to its sensor's own count,
  which follows the sensor to a new number. Nothing else changes Missed.
- **The counts.** Waiting, Delivered and By hand add up to the readings that were taken. Only a slot adds
  to Delivered. Only removing a sensor adds to By hand, and by just what it held.
- **Changing one thing leaves the rest alone.** The land, the sharing and the interval don't change each
  other, and adding or removing a sensor keeps the hills and the range. No such change moves the round on
  or touches a reading, except to deliver those of a sensor that's removed. Time doesn't change the plan.
- **The tools.** No tool changes the range, the sharing or the interval, or goes past the limits on
  sensors and hills. Only Remove takes any away, and it takes one at most as it's first pressed. A press
  of Move changes nothing until the page has said that it's a drag. When it says so is only tested.
- **Without a picture.** Each tool, setting, sharing, scene and Put back first checks that the page is being
  drawn, and changes no layout and calls no storm if it isn't. That the check is right is only tested.
- **Put back** gives exactly the base, sensors, numbers and hills from before the last click or drag of
  Remove that took anything. It never changes the range, the interval or the sharing. A sensor that stayed
  keeps its pile, its misses and its turn. One that comes back has its misses and an empty pile, and
  counts as having had its turn only if it spoke in the round that's still going on.
- **There's nothing to put back** in a new survey, once it's been used, or once a tool has changed the land
  in another way. Time, settings, the sharing and a click that changes nothing don't take it away.
- **A layout** that's written as text reads back with the same land, range, sharing and interval, and
  starts a survey that has them. No text reads as a layout that's outside the limits.
- **Asking first.** The menu only opens a scene after a yes, or after checking both this tab and what's
  kept and finding no changed land. That those checks give the right answers is only tested, and so is
  what the question says.

### Where the proofs stop

**The proofs cover what's worked out, and not the page that asks for it and shows it.** Apart from asking
first and checking for a picture, nothing is proved about the controls, or about what appears on the
screen. These are only tested:

- That each control, key and tool makes the change that it should, to the thing that's pointed at, and
  that the rest of a click removes nothing more.
- The limits on a slip, that closing Settings does nothing else, and that a drag ends when the GPU is lost.
- What a drag of Remove takes. Random paths are dragged at three speeds, and compared with a model that creeps.
- That a sideways touch screen has room for everything, which is measured in Chromium with an emulated one.
- That the page knows where a click or drag begins and ends, which decides how much Put back brings back.
  Also when its button is disabled, that it does nothing during a click or drag, and that a sensor that
  comes back takes no first reading.
- That the page keeps each change and opens on what was kept, with the same tree and slots. Also what two
  tabs do, and that the whole scene is in sight.
- That slots are played and readings are asked for at the right times, and that Delay is right.
- That piles stop growing, that the scenes' rounds are short, and that The pass misses few readings under
  Turns as needed. No sharing is sure to find the shortest round.
- The weather, the beads, the page's text and the picture. Tests open the page on a GPU that's drawn
  in software, and look for each kind of thing. It hasn't been run on a real one.

Making a plan, playing a slot and each change to a survey are proved to finish. They can only crash if a
number overflows, which 160 sensors come nowhere near, or if they're asked for something senseless, such
as removing the base or a sensor that isn't there. Both are checked on every call. The code that runs the
tools and the time, in world/, isn't proved to finish or to be free of crashes. The proofs say nothing
about a call that crashes or never finishes, and they take Stet's own library on trust.

## Where the brief was silent

- A radio is understood out to its range, and is noise for half as far again, with no rounding: at a
  range of 105 m, that's 157.5 m.
- A hill blocks both speech and noise, unless one of the two radios is on its summit, the inner half. It's
  in the way if the straight path between them crosses it at a point that's nearer its top than either
  radio is, so a radio on a slope can still speak away from the hill.
- A sensor that's cut off keeps its readings, and blinks red.
- No reading is thrown away. A pile is full at eight for each sensor that it serves, counting its own,
  and a sensor takes no new ones while there's a full pile on its route.
- By load, a relay gets an extra turn for every six sensors that depend on it.
- Turns as needed starts from the better of the other two sharings. It tries giving each sensor the turns
  that it would need in a round of One turn each's length, then in the longer round that those make, and
  so on. If that doesn't reach 90%, it only takes a longer round that gets down to 100%, or takes a tenth
  off the strain. Such a round can still be several times as long as by load.
- That search is cut short to keep a drag smooth, so with many sensors it can miss a round that would
  do. Timed by hand as JavaScript, a plan for 160 sensors took about 3 ms, and 16 ms on the worst land
  that was tried, where Turns by load's worst was 12 ms.
- A survey has already run for 200 s when it opens. Missed counts that time, as Delivered does.
- The page keeps room for the sentence and for every figure, so that one that appears later doesn't cover
  the whole scene.
- Delay is the average for the readings that came in by radio in the minute up to the latest one.
- There can be 160 sensors and 60 hills, up to 1,500 m each way from the middle. A hill's radius is 20 to
  160 m, the range is 100 to 320 m, and the interval is 3 to 40 s. When a sensor is removed, the last
  one takes its number.
- Opening a scene starts a new survey, with that scene's range and the usual rate of readings. It keeps
  the sharing and the speed. Resizing the window shows the whole scene again.
- A reload keeps the scene's tick, but not the tool, the speed, a pause or the view. A first visit's
  Homestead is kept at once, so a reload in a window of another shape doesn't turn it.
- A drag that moves something and brings it back has still changed the land, so it disables Put back.
  The button stays enabled during a click or drag, though it does nothing then.
- The plan is made again for each sensor that Remove takes. Timed by hand, one move that took all 160 held
  up the page for half a second.
- A layout that can't be read is left where it is, and the page says so, until the next change.
- Only a scene asks about another tab's land. A tool, a setting or the sharing is the later change, and
  is kept in place of that land without asking, until the other tab's next change.
- A browser that's killed, and not closed, may lose the last minute's changes.

## The code

| In site/src | |
|-|-|
| rules/ | The land, the tree, the slots, the strain, the round, the ledger and what can be put back, in whole numbers. Start with survey.stet |
| world/ | Time, weather, beads, scenes and tools, none of which needs a GPU |
| draw/ | The shaders. picture.stet puts a frame together |
| page/ | The canvas's pointer, crosshair and camera, and the controls |

The page uses Stet's look, icons, menus, dialog, tooltips, shortcuts and gestures. It leaves
extra/zoomable, which scales a picture that has edges, since the GPU draws the prairie afresh for each
view and a drag usually belongs to a tool. It leaves extra/tree_view too, since the relay tree is drawn
on the land, and widgets/toasts, since a toast about the kept layout would cover the sensors or the
dock, and couldn't be taken back once keeping works again. It leaves extra/undo, which brings back a whole
earlier value, since Put back has to leave the time, the readings and the settings as they are now.

    stet prove             # proves the claims
    stet test --scripts    # runs the tests, which need Chromium, and the script in test/, which needs Python
