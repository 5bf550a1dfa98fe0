# Taking Turns on the Prairie

Weather sensors pass their readings by radio, hop by hop, to a red barn. Two radios that speak near
the same listener ruin each other's messages, so the program builds a relay tree and packs its links
into a repeating round of time slots. Each slot has a color, and its speakers send rings of that color
through the grass. Each reading is a bead, and beads pile up at the relays that everyone depends on.
Storms drift through and set off a rush of blue readings, and day turns to night.

    stet run    # serves it at http://127.0.0.1:8080, for a browser that has WebGPU

- Scatter sensors, place the base, raise hills and ridges, or drag any of them. The plan follows at once.
- Point at a sensor to see its reach, its route and who it takes turns with. Point at a slot in the
  strip to see who shares it.
- Call a storm, and then switch to **Turns by load** to drain the piles.
- Open one of six scenes, change the radios' range, pause, step a slot at a time, pan and zoom.
  `?` lists the keys.

## The rules

The brief gives three rules, and all are proved, for any stations and hills and through any change to
them. The proofs are in site/src/rules, and say nothing of a call that panics or never ends.

1. **No two links in the same slot interfere at either receiver.** No receiver is speaking, or is sent
   two messages, or is within the noise of any speaker but its own. A link only opens a new slot if
   it clashes with something in every slot that there is.
2. **Every sensor with a path to the base gets a turn in each round.** The tree finds every such
   sensor, by a route with the fewest hops, and each has a slot. If the plan changes partway through a
   round, that round doesn't end until every sensor that now has a route has spoken in it.
3. **Each reading is held in one place until it's delivered exactly once.** Every reading that has been
   taken is in just one pile or has been delivered just once, and never both. A turn moves the readings
   that have waited longest in its sender's pile, up to 12, to its relay.

These are only tested:

- Who can hear whom. The proofs take that from `Land.reaches` and `Land.disturbs`, whose geometry is
  compared with a walk along the path.
- That a reading with a route does arrive in the end, that piles stop growing, and that the scenes'
  rounds are short. The packing is greedy, and needn't find the shortest round.
- The tools, the weather, the beads, the page's text and the picture. Tests open the page on a GPU
  that's drawn in software, and look for each kind of thing. It hasn't been run on a real one.

## Where the brief was silent

- A radio is understood out to its range, and is noise for half as far again.
- A hill blocks both speech and noise, unless one of the two radios is on its summit, the inner half.
- A sensor that's cut off keeps its readings, and blinks red. If a sensor is removed, its readings are
  carried to the base by hand, which counts as their delivery.
- No reading is thrown away. A pile is full at eight for each sensor that it serves, counting its own,
  and a sensor takes no new ones while there's a full pile on its route.
- By load, a relay gets an extra turn for every six sensors that depend on it.
- There can be 160 sensors and 60 hills. Nothing is saved, and opening a scene starts a new survey.

## The code

| In site/src | |
|-|-|
| rules/ | The land, the tree, the slots, the round and the ledger, in whole numbers. Start with survey.stet |
| world/ | Time, weather, beads, scenes and tools, none of which needs a GPU |
| draw/ | The shaders. picture.stet puts a frame together |
| page/ | The canvas's pointer and camera, and the controls |

The page uses Stet's look, icons, menus, dialog, tooltips, shortcuts and gestures. It leaves
extra/zoomable, which scales a picture that has edges, since the GPU draws the prairie afresh for each
view and a drag usually belongs to a tool. It leaves extra/tree_view too, since the relay tree is drawn
on the land.

    stet prove    # proves the claims
    stet test     # runs the tests, which need Chromium
