// The herd, strolling to and fro in front of the ice.
import browser
import ../rules/anatomy { Pose, figure_of, frozen_pose }
import ../rules/footprint { Bed }
import ../rules/kin { Creature }
import ../rules/point { Point, block_height, xy }
import ./camera { Camera }
import ./creature { draw_creature, draw_fitted }
import ./pen { Pen, fill_oval, placed, scatter }

// Any older ones have wandered out of sight.
const most_in_view = 12

// `facing` is 1 for left and -1 for right, and passes through 0 as it turns round.
data Stroll { feet: Point, scale: F64, facing: F64, pace: F64, stretch: F64 = 0.0 }

fn stroll_of(creature: Creature, number: Int, camera: Camera, seconds: F64) -> Stroll {
  bounds = figure_of(creature.build, Pose {}).bounds()
  lap = seconds * (0.045 + 0.03 * scatter(number, 1)) + 2.4 * F64(number)
  roam = (camera.high.x - camera.low.x) / 2.0 - 80.0
  Stroll {
    feet: xy(
      (camera.low.x + camera.high.x) / 2.0 - roam * 0.75 * (0.97 * lap.sin()).asin(),
      lane_of(number),
    ),
    scale: min(0.34, 140.0 / (bounds.high.y - bounds.low.y)),
    facing: (80.0 * lap.cos()).clamp(-1.0, 1.0),
    pace: lap.cos().abs().sqrt(),
  }
}

fn lane_of(number: Int) -> F64 { F64(606 - 14 * (number % 4)) }

pub fn draw_herd(pen: Pen, camera: Camera, herd: [Creature], seconds: F64) {
  count = min(herd.size, most_in_view)
  for number in List.filled_by(count, at => herd.size - count + at).sorted_by(at => -(at % 4)) {
    stroll = stroll_of(herd[number], number, camera, seconds)
    draw_stroller(pen, herd[number], stroll, seconds + F64(number))
  }
}

// The newest of the herd drops from its bed, dances on the snow, and trots off to its place.
pub fn draw_newborn(
  pen: Pen,
  camera: Camera,
  herd: [Creature],
  bed: Bed,
  progress: F64,
  seconds: F64,
) {
  creature = herd.last() else return
  home = stroll_of(creature, herd.size - 1, camera, seconds)
  fall = min(progress / 0.18, 1.0).powi(2)
  trot = ((progress - 0.5) / 0.5).clamp(0.0, 1.0)
  in_bed = bed.origin + xy(0.0, figure_of(creature.build, frozen_pose).bounds().high.y * bed.scale)
  stroll = Stroll {
    feet: in_bed.mix(xy(bed.origin.x, block_height + 16.0), fall).mix(home.feet, trot),
    scale: bed.scale + (home.scale - bed.scale) * trot,
    facing: 1.0 + (home.facing - 1.0) * min(8.0 * trot, 1.0),
    pace: fall,
    stretch: frozen_pose.stretch * (1.0 - fall),
  }

  draw_stroller(pen, creature, stroll, seconds + F64(herd.size - 1))
}

fn draw_stroller(pen: Pen, creature: Creature, stroll: Stroll, seconds: F64) {
  // Wings that are large enough lift it off the grass.
  flight = (F64(creature.build.size_of(:wings) - 200) / 100.0).clamp(0.0, 1.0)
  pose = Pose {
    stretch: stroll.stretch,
    stride: 20.0 * stroll.pace * (1.0 - 0.7 * flight) * (5.0 * seconds).sin(),
    sway: 5.0 * (1.9 * seconds).sin(),
    flap: (4.0 + 22.0 * flight) * (6.0 * seconds).sin(),
  }

  figure = figure_of(creature.build, pose)
  height = figure.bounds().high.y * stroll.scale + flight * (14.0 + 5.0 * (6.0 * seconds).cos())
  fill_oval(pen, stroll.feet, 110.0 * stroll.scale, 14.0 * stroll.scale, "rgb(10 24 40 / 0.25)")
  placed(pen, stroll.feet - xy(0.0, height), stroll.scale, () => {
    pen.scale(stroll.facing, 1)
    draw_creature(pen, figure, creature.kin.hue, true)
  })
}

// The young of the newest few, each asleep in a bubble in the glacier.
pub fn draw_young(pen: Pen, herd: [Creature]) {
  for place in 0..min(herd.size, 5) {
    parent = herd[herd.size - 1 - place]
    middle = xy(701.0, 338.0 - 96.0 * F64(place))
    fill_oval(pen, middle, 44.0, 41.0, "rgb(60 126 196 / 0.55)")
    draw_fitted(
      pen,
      figure_of(parent.build, frozen_pose),
      parent.kin.hue,
      false,
      middle,
      xy(64.0, 58.0),
    )
    fill_oval(pen, middle, 46.0, 43.0, "rgb(205 238 255 / 0.3)")
  }
}
