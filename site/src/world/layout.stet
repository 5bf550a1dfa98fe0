// All that's kept of a survey from one visit to the next.
import json { Json }
import ../rules/land { Land, Spot }
import ../rules/pace { Interval, usual_interval }
import ../rules/plan { Sharing }
import ./hand { most_hills, most_sensors }
import ./scenes { Scene }
import ./world { World }

// The scene that a layout began as. `is_touched` says whether a tool has changed its land since.
pub data Origin is Json { scene: Scene, seed: u32, is_upright: Bool, is_touched: Bool }

pub data Layout { land: Land, sharing: Sharing, interval: Interval, origin: Origin }
  where land.stations.size <= 1 + most_sensors and land.hills.size <= most_hills

Layout is Json { is_saved = true }

pub fn Layout.of_scene(scene: Scene, seed: u32, is_upright: Bool, sharing: Sharing) -> Layout {
  land = scene.land(seed)
  Layout {
    land: if is_upright { scenes.stand_upright(land) } else { land },
    sharing,
    interval: usual_interval,
    origin: Origin { scene, seed, is_upright, is_touched: false },
  }
}

// A layout comes back just as it was left, by the claims of these three.
pub fn Layout.of_world(world: World, origin: Origin) -> Layout {
  claim describes(result, world) and result.origin == origin

  plan = world.survey.plan
  Layout { land: plan.land, sharing: plan.sharing, interval: plan.interval, origin }
}

pub proof fn reads_back(kept: Layout) { claim json.try_decode<Layout>(json.encode(kept)) == kept }

pub fn Layout.new_world(self) -> World {
  claim describes(self, result)

  World(@land, @sharing, @interval)
}

spec fn describes(kept: Layout, world: World) -> Bool {
  kept.land == world.survey.plan.land
    and kept.sharing == world.survey.plan.sharing
    and kept.interval == world.survey.plan.interval
}

// No text gives a layout that's outside the limits. They're README.md's, and are written out so
// that a slip in the types is caught.
pub proof fn is_read_within_limits(text: Str) {
  claim if json.try_decode<Layout>(text) is some(found) {
    1 <= found.land.stations.size <= 1 + 160
      and found.land.hills.size <= 60
      and 100 <= found.land.range <= 320
      and 3 <= found.interval <= 40
      and (every spot in found.land.stations { is_on_prairie(spot) })
      and (every hill in found.land.hills {
        is_on_prairie(hill.center) and 20 <= hill.radius <= 160
      })
  }
}

spec fn is_on_prairie(spot: Spot) -> Bool { -1500 <= spot.x <= 1500 and -1500 <= spot.y <= 1500 }
