# Taking Turns on the Prairie

Weather sensors pass their readings by radio, hop by hop, to a red barn. Two radios that speak near
the same listener ruin each other's messages, so the program builds a relay tree and packs its links
into a repeating round of time slots. Each slot has a color, and its speakers send rings of that color
through the grass. Each reading is a bead, and beads pile up at the relays that everyone depends on.
Storms drift through and set off a rush of blue readings, and day turns to night.

    stet run    # serves it at http://127.0.0.1:8080, for a browser that has WebGPU

- Scatter sensors, place the base, raise hills and ridges, or drag any of them. The plan follows at once.
- Remove sensors or hills, and take back a slip with **Put back**.
- Point at a sensor to see its reach, its route and who it takes turns with. Point at a slot in the
  strip to see who shares it.
- Call a storm on the homestead, and then switch to **Turns by load** to drain the piles.
- Point at **Strain** to find the bottleneck, and choose **Turns as needed** to relieve it.
- Open one of six scenes, change the radios' range, pause, step a slot at a time, pan and zoom. A button
  in the dock shows the whole scene again, and `?` lists the keys.
- Without a mouse, Tab to the crosshair. The arrows move the prairie under it, + and - zoom, and Enter
  is its button.

## Keeping up

- **A sensor's strain is what it must send in a round, divided by what its turns in that round can carry.**
  It must send, for itself and for each dependent, the round's seconds divided by the interval. A slot
  lasts 0.9 s. A turn carries 12, or 8 if the sensor relays for nobody, since its pile is full at 8.
- A sensor's card shows its strain as a whole percent, rounded up. One that's cut off has none.
- The figure Strain is the highest, or a dash if no sensor has a route. That sensor is the bottleneck,
  and on an exact tie it's the lowest number. Pointing at the figure, focusing it or tapping it
  spotlights the bottleneck, with its card.
- Above 100%, the figure warns, the bottleneck is marked on the land, and a sentence names it. That gives
  the shortest whole interval at which these same turns would be at 100% or less, or says that even 40 s
  won't do. All of this follows each change at once, paused or not.
- Strain is an average, and counts neither rain nor piles. So chance or rain can still fill a pile
  below 100%.
- **Turns as needed is at 90% or less whenever either other sharing is. Above 90%, it's never more
  strained than either.** If One turn each gives 90% or less, it has just those slots. Otherwise it gives
  extra turns where they help, and then if Turns by load reaches 90% or less, it has no more slots than
  that. It needn't find the best round there is.
- It depends on the land, the range and the interval alone, so moving the interval can change the plan
  partway through a round. T goes through all three sharings, and a first visit has One turn each.

## Putting back

- **Put back gives exactly the base, sensors, numbers and hills that were there before the last click or
  drag of Remove that took anything. It never changes the range, the interval or the sharing.** Ctrl+Z
  and Cmd+Z press it too.
- A sensor comes back with its count of misses, and takes no first reading. One that was renumbered gets
  its own number back, and keeps its pile and its misses.
- **Its readings don't come back with it.** They were carried to the base by hand, and a reading is
  delivered exactly once. So it returns with an empty pile, and By hand doesn't fall.
- Time doesn't go back either. If it had spoken in the round that's still going on, that turn counts.
  Otherwise, if it has a route, the round waits for it.
- It works paused or playing, with any tool chosen, and the plan follows at once. During a click or drag
  it does nothing, even if that only calls a storm or moves the view.
- It goes back one step only. The button is disabled at first, once it's used, once a tool changes the
  land in another way, and after a new scene or a reload. Storms, settings, the sharing and a click that
  changes nothing don't disable it, and it doesn't reverse them.
- The land that it gives is kept like any other change, and still counts as tool-changed.

## Keeping a layout

- **A layout comes back from a reload just as it was left,** with the same relay tree and the same slots.
  The browser keeps the base, each sensor's place and number, the hills, the range, the readings' interval
  and the sharing. A change is kept by the time that its click or drag ends, paused or not.
- Opening the page starts a new survey on that layout. Readings, counts and weather aren't kept, and
  nothing is moved or turned to suit the window. A first visit opens Homestead.
- The view that the page opens with, and Show the whole scene, show the base and every sensor, clear of
  the figures, the sentence and the controls. A card, or the crosshair's line of help, can still lie over some.
- **Land that a tool has changed is never replaced by a scene without its user's yes.** Picking any scene,
  even the ticked one, asks first, and still does after a reload. It also asks if it would overwrite such
  land that another tab has kept. Declining, or Escape, changes nothing. Otherwise an untouched scene is
  replaced without asking. Storms, settings and the sharing don't touch it.
- If what was kept can't be read, or is outside the limits, the page opens Homestead and says so. If the
  browser won't keep anything, the page still works, and says that the layout isn't being kept.
- With two tabs, the later change is the one that's kept, whole. Neither tab's land changes under its
  user, and a tab that's only opened or left running overwrites nothing.

## Counting readings

- **Every reading taken in a survey is counted in just one of Waiting, Delivered and By hand.**
- Delivered means delivered by radio. A removed sensor's readings are carried to the base by hand, which
  is their one delivery. They count in By hand, and not in Delivered or Delay. That figure starts at 0 in
  each survey, and is only shown above 0.
- **Every reading that's due is either taken or missed, and never both.** It's missed if there's a full
  pile on its sensor's route, which for a sensor that's cut off is its own. Missed counts those from the
  survey's start, is only shown above 0, and isn't lowered by removing a sensor. They count in no other
  figure. A sensor's card gives its own count, which follows it when its number changes.
- Turns by load needn't always help. It does where branches meet at a few relays, but along a chain it
  can lengthen the delay. On Spiral the round goes from 6 slots to 18, and the delay about triples.
- Piles have no fixed limit, since a full one grows with the sensors that it serves. The largest case is
  a known limit: one line of 160 sensors that read every 3 seconds holds nearly 90,000 readings after an
  hour, and each is a bead that's moved on every frame.

## The rules

The brief gives three rules, and all are proved, for any stations and hills, under all three sharings,
and through any change to the land or the interval. The proofs are in site/src/rules.

1. **No two links in the same slot interfere at either receiver.** No receiver is speaking, or is sent
   two messages, or is within the noise of any speaker but its own. A link only opens a new slot if
   it would interfere with something in every slot that there is.
2. **Every sensor with a path to the base gets a turn in each round.** The tree finds every such
   sensor, by a route with the fewest hops, and each has a slot. If the plan changes partway through a
   round, that round doesn't end until every sensor that now has a route has spoken in it, and it only
   goes back to a slot that has a sensor who's still waiting. Rounds do end, so long as any sensor has
   a route: after the last change, within two passes of the slots, and from then on after each pass.
3. **Each reading is held in one place until it's delivered exactly once.** Every reading that has been
   taken is in just one pile or has been delivered just once, and never both. A turn moves the readings
   that have waited longest in its sender's pile, up to 12, to its relay. A slot changes no other pile,
   and delivers nothing unless it has a link to the base. No delivery is ever undone.

So are these, with the numbers that the next section gives:

- **Who can hear whom,** which rules 1 and 2 rest on. Speech and noise carry just as far as they
  should, at every range, and are stopped just by a hill that's in the way. Hearing is mutual.
- **The load.** A relay's count of dependents is the number of sensors whose routes pass through it.
  Each sensor with a route has just one slot in the plan, or by load just its share, or as needed at
  least one.
- **Strain.** Each sensor's is just as "Keeping up" says, and its percent is that rounded up. The
  bottleneck has the highest, and the lowest number on a tie. It counts as overloaded just when it's
  above 100%, and the interval that's worked out for it is the shortest that would do, if any up to 40 s
  would. Putting these on the page is only tested.
- **Turns as needed** is at 90% or less whenever either other sharing is, and above 90% is no more
  strained than either. It has One turn each's slots if those give 90% or less, and otherwise no more
  slots than Turns by load if that does. A survey's plan depends on its land, range, sharing and interval
  alone. That it ever does better than both is only tested.
- **Relays, turns and rivals.** A sensor picks the nearest of the relays that are a hop closer. The plan
  lists just the slots in which it speaks, and just the sensors that could never share one with it.
- **Full piles.** A sensor that's asked for a reading adds one to its own pile, unless there's a full
  pile on its route. Then no pile changes, and one is added to Missed and to that sensor's own count. So
  it's taken or missed, and never both. Nothing else changes Missed, and a sensor's count follows it to a
  new number.
- **What an edit leaves alone.** Changing the sharing keeps the land, and changing the land keeps the
  sharing. Both keep the interval, and changing that keeps both. Adding or removing a sensor keeps the
  hills and the range. No edit moves the round on, or touches a reading, except to deliver those of a
  sensor that's removed.
- **What the tools and time leave alone.** No tool changes the range, the sharing, the interval or
  Missed, or goes past the limits on sensors and hills. Only Remove leaves fewer of either, and its
  first touch takes one at most. Time passing doesn't change the plan. Neither loses a reading.
- **Put back.** Once a click or drag of Remove has taken anything, the survey holds the land from before
  that click or drag. Put back gives just that base and those sensors, numbers and hills, once, and never
  changes the range, the interval or the sharing. A sensor that stayed keeps its pile, its misses and its
  turn. One that comes back has an empty pile and the misses that it left with, and has only had its turn
  if that was in this very round. A new survey has nothing to put back, and nor has one whose land a tool
  has changed in another way. Time, settings, the sharing and a click that changes nothing leave it.
- **The counts.** Waiting, Delivered and By hand add up to the readings that were taken. Only a slot adds
  to Delivered. Only removing a sensor adds to By hand, and by just what it held.
- **A kept layout.** It has its survey's land, sharing and interval, reads back from its text as it was
  written, and starts a survey that has the same three. No text reads as one that's outside the limits.
- **Asking first.** The page only opens a scene from the menu once it has found that neither its own land
  nor another tab's kept land is marked as touched, or has had a yes. Marking the land, and reading what
  another tab has kept, are only tested.

### Where the proofs stop

Each call that makes or changes a survey is proved to end, and the code in rules/ to keep its indexes
and sums in range, apart from counters that would have to overflow. That's for a call that names a
station that exists, and never the base as a sensor, and that rearranges the land without changing the
number of stations. Those are checked at run time, where the tools and the page make the call. So are
the products in a strain, which 160 sensors come nowhere near overflowing. The claims about tools, time
and Turns as needed say nothing of a call that panics or never ends, and the claim that a survey's plan
has no history assumes that making it again would return. All of the proofs take Stet's own library on
trust.

These are only tested:

- That a reading with a route does arrive in the end, that piles stop growing, and that the scenes'
  rounds are short. The packing is greedy, and needn't find the shortest round.
- That the world plays slots and asks for readings at the right times, shows the calls that were
  made, and works out the delay.
- That each control and tool makes the edit that it should, by pointer or by keyboard, and that the rest
  of a click removes nothing more. Apart from asking first, nothing is proved about page/ or draw/.
- That the button and its keys put back, that they do nothing during a click or drag, when the button is
  disabled, and that a sensor that comes back takes no first reading.
- That the page keeps each change and opens on what was kept, that the same layout gives the same tree
  and slots, what two tabs do, and that the whole scene is in sight.
- That Turns as needed finds a short round for each scene, and that The pass then misses few readings.
- The weather, the beads, the page's text and the picture. Tests open the page on a GPU that's drawn
  in software, and look for each kind of thing. It hasn't been run on a real one.

## Where the brief was silent

- A radio is understood out to its range, and is noise for half as far again, with no rounding: at a
  range of 105 m, that's 157.5 m.
- A hill blocks both speech and noise, unless one of the two radios is on its summit, the inner half. It's
  in the way if the straight path between them crosses it at a point that's nearer its top than either
  radio is, so a radio on a slope can still speak away from the hill.
- A sensor that's cut off keeps its readings, and blinks red.
- No reading is thrown away. A pile is full at eight for each sensor that it serves, counting its own,
  and a sensor takes no new ones while there's a full pile on its route.
- By load, a relay gets an extra turn for every six sensors that depend on it.
- Turns as needed starts from the better of the other two sharings. It tries giving each sensor the turns
  that it would need in a round of One turn each's length, then in the longer round that those make, and
  so on. If that doesn't reach 90%, it only takes a longer round that gets down to 100%, or takes a tenth
  off the strain. Such a round can still be several times as long as by load.
- That search is cut short to keep a drag smooth, so with many sensors it can miss a round that would
  do. Timed by hand as JavaScript, a plan for 160 sensors took about 3 ms, and 16 ms on the worst land
  that was tried, where Turns by load's worst was 12 ms.
- A survey has already run for 200 s when it opens. Missed counts that time, as Delivered does.
- The page keeps room for the sentence and for every figure, so that one that appears later doesn't cover
  the whole scene.
- Delay is the average for the readings that came in by radio in the minute up to the latest one.
- There can be 160 sensors and 60 hills, up to 1,500 m each way from the middle. A hill's radius is 20 to
  160 m, the range is 100 to 320 m, and the interval is 3 to 40 s. When a sensor is removed, the last
  one takes its number.
- Opening a scene starts a new survey, with that scene's range and the usual rate of readings. It keeps
  the sharing and the speed. Resizing the window shows the whole scene again.
- A reload keeps the scene's tick, but not the tool, the speed, a pause or the view. A first visit's
  Homestead is kept at once, so a reload in a window of another shape doesn't turn it.
- A drag that moves something and brings it back has still changed the land, so it disables Put back.
  The button stays enabled during a click or drag, though it does nothing then.
- A layout that can't be read is left where it is, and the page says so, until the next change.
- Only a scene asks about another tab's land. A tool, a setting or the sharing is the later change, and
  is kept in place of that land without asking, until the other tab's next change.
- A browser that's killed, and not closed, may lose the last minute's changes.

## The code

| In site/src | |
|-|-|
| rules/ | The land, the tree, the slots, the strain, the round, the ledger and what can be put back, in whole numbers. Start with survey.stet |
| world/ | Time, weather, beads, scenes and tools, none of which needs a GPU |
| draw/ | The shaders. picture.stet puts a frame together |
| page/ | The canvas's pointer, crosshair and camera, and the controls |

The page uses Stet's look, icons, menus, dialog, tooltips, shortcuts and gestures. It leaves
extra/zoomable, which scales a picture that has edges, since the GPU draws the prairie afresh for each
view and a drag usually belongs to a tool. It leaves extra/tree_view too, since the relay tree is drawn
on the land, and widgets/toasts, since a toast about the kept layout would cover the sensors or the
dock, and couldn't be taken back once keeping works again. It leaves extra/undo, which brings back a whole
earlier value, since Put back has to leave the time, the readings and the settings as they are now.

    stet prove    # proves the claims
    stet test     # runs the tests, which need Chromium
