// A creature's shape, as chains of discs. The rules and the picture both use these, so the ice that
// a part is seen to touch is the ice that holds it. It faces left, with its belly at the origin.
import ./build { Build, Part }
import ./point { Point, heading, xy }

pub type Tone = coat | shaded | pale | blush | horn | hoof
pub data Disc { middle: Point, radius: F64 }
pub data Limb { part: Part, tone: Tone, discs: List<Disc> }

// These are in degrees. `stretch` splays the legs fore and aft, and `stride` parts each pair.
pub data Pose { stretch: F64 = 0.0, stride: F64 = 0.0, sway: F64 = 0.0, flap: F64 = 0.0 }

pub const frozen_pose = Pose { stretch: 48.0, stride: 9.0 }

// The limbs are in order from back to front.
pub data Figure { limbs: List<Limb>, head: Disc, belly: Disc, nose: Disc }

// A line that sets off at `angle`, and has turned by `bend` degrees at its end.
data Curve { root: Point, angle: F64, bend: F64 = 0.0, length: F64 }

// Lays discs along the curve, with radii that pass evenly through `profile`, times `girth`.
fn Curve.limb(self, part: Part, tone: Tone, profile: [F64], girth: F64) -> Limb {
  steps = (@length / 8.0).to_int_clamped(12, 48)
  var discs = List<Disc>(), middle = @root
  for step in 0..=steps {
    along = F64(step) / F64(steps)
    discs.push(Disc { middle, radius: blend(profile, along) * girth })
    middle += heading(@angle + @bend * along) * (@length / F64(steps))
  }

  Limb { part, tone, discs }
}

// The Bézier curve that has `values` as its controls.
pub fn blend(values: [F64], along: F64) -> F64 {
  if values.size == 1 { return values[0] }
  blend(values[..values.size - 1], along) * (1.0 - along) + blend(values[1..], along) * along
}

pub fn Limb.tip(self) -> Disc { @discs[@discs.size - 1] }

// The last few discs of a limb, in another color.
fn Limb.tipped(self, tone: Tone, count: Int) -> Limb {
  Limb { part: @part, tone, discs: @discs[@discs.size - count..] }
}

fn times(build: Build, part: Part) -> F64 { F64(build.size_of(part)) / 100.0 }

pub fn figure_of(build: Build, pose: Pose) -> Figure {
  bulk = times(build, :belly).sqrt()
  half_length = 44.0 * bulk.sqrt()
  belly = Curve { root: xy(-half_length, 0.0), angle: 0.0, length: 2.0 * half_length }.limb(
    :belly,
    :coat,
    [43.0, 58.0, 45.0],
    bulk,
  )

  skull = times(build, :head).sqrt()
  neck_length = 28.0 * bulk + 26.0 * skull + 44.0 * times(build, :neck)
  neck = Curve {
    root: xy(-half_length - 8.0, -10.0),
    angle: -128.0,
    bend: 22.0,
    length: neck_length,
  }.limb(:neck, :coat, [32.0, 18.0, 20.0], 1.0)

  head = Curve { root: neck.tip().middle, angle: 160.0, length: 14.0 * skull }.limb(
    :head,
    :coat,
    [37.0, 33.0],
    skull,
  )

  brain = neck.tip().middle
  muzzle = snout(brain + xy(-28.0, 12.0) * skull, times(build, :snout), pose)
  (far_ear, near_ear) = ears(brain + xy(24.0, -20.0) * skull, times(build, :ears), pose)
  brow = brain + xy(-10.0, -31.0) * skull
  hip = xy(half_length, 24.0 * bulk)

  var limbs = far_ear + horn(brow + xy(-9.0, 3.0), -142.0, times(build, :horns))
  limbs += legs(hip, times(build, :legs), :shaded, pose.stretch, -pose.stride)
  limbs += tail(xy(half_length + 38.0 * bulk, -12.0), times(build, :tail), pose)
  limbs += wing(xy(8.0, -42.0 * bulk), times(build, :wings), pose)
  limbs += legs(hip, times(build, :legs), :coat, pose.stretch, pose.stride)
  limbs += horn(brow, -112.0, times(build, :horns))
  limbs += [neck, belly]
  limbs += near_ear
  limbs += [muzzle, head]
  Figure {
    limbs,
    head: Disc { middle: brain, radius: 37.0 * skull },
    belly: Disc { middle: xy(0.0, 0.0), radius: 50.0 * bulk },
    nose: muzzle.tip(),
  }
}

// A long snout droops into a trunk.
fn snout(root: Point, size: F64, pose: Pose) -> Limb {
  bend = (size - 1.0) * (pose.sway - 22.0)
  Curve { root, angle: 174.0, bend, length: 36.0 * size.pow(1.1) }.limb(
    :snout,
    :coat,
    [23.0, 17.0, 18.0 - size],
    1.0,
  )
}

// Returns the far ear, and then the near one.
fn ears(root: Point, size: F64, pose: Pose) -> (List<Limb>, List<Limb>) {
  leaf = [6.0, 24.0, 20.0, 3.0]
  girth = size.pow(0.85)
  near = Curve { root, angle: -44.0 + pose.sway, bend: 9.0 * size, length: 62.0 * size }
  far = Curve { ..near, root: root + xy(-9.0, -4.0), angle: -68.0 - pose.sway }
  lining = Curve { ..near, bend: near.bend * 0.84, length: near.length * 0.84 }
  (
    [far.limb(:ears, :shaded, leaf, girth)],
    [
      near.limb(:ears, :coat, leaf, girth),
      lining.limb(:ears, :blush, [1.0, 11.0, 13.0, 2.0], girth),
    ],
  )
}

// A long horn branches into an antler.
fn horn(root: Point, angle: F64, size: F64) -> List<Limb> {
  girth = size.pow(0.35)
  beam =
    Curve { root, angle, bend: 42.0, length: 48.0 * size }.limb(:horns, :horn, [9.0, 2.5], girth)
  tines = ((size - 1.0) * 1.6).to_int_clamped(0, 6)
  var limbs = List<Limb>()
  for tine in 1..=tines {
    fork = beam.discs[beam.discs.size * (tine + 1) / (tines + 3)]
    side = if tine % 2 == 0 { 1.0 } else { -1.0 }
    curve = Curve {
      root: fork.middle,
      angle: angle + 20.0 + 58.0 * side,
      bend: -34.0 * side,
      length: 16.0 + 11.0 * size,
    }

    limbs.push(curve.limb(:horns, :horn, [0.8 * fork.radius, 2.5], 1.0))
  }

  limbs + [beam]
}

// The foreleg and the hind leg of one side.
fn legs(hip: Point, size: F64, tone: Tone, stretch: F64, stride: F64) -> List<Limb> {
  length = hip.y + 64.0 * size.pow(0.9)
  fore = Curve {
    root: xy(-hip.x, hip.y),
    angle: 96.0 + stretch + stride,
    bend: -12.0,
    length,
  }.limb(:legs, tone, [20.0, 9.0, 8.0, 10.0], 1.0)

  hind = Curve { root: hip, angle: 80.0 - stretch - stride, bend: 20.0, length }.limb(
    :legs,
    tone,
    [25.0, 9.0, 8.0, 10.0],
    1.0,
  )
  [fore, fore.tipped(:hoof, 2), hind, hind.tipped(:hoof, 2)]
}

fn tail(root: Point, size: F64, pose: Pose) -> List<Limb> {
  brush = Curve {
    root,
    angle: 8.0 + pose.sway,
    bend: -62.0 - 17.0 * size,
    length: 78.0 * size.pow(0.9),
  }.limb(:tail, :coat, [5.0, 12.0, 36.0, 3.0], size.pow(0.7))

  [brush, brush.tipped(:pale, brush.discs.size / 4)]
}

fn wing(root: Point, size: F64, pose: Pose) -> List<Limb> {
  List.filled_by(4, feather => {
    angle = -34.0 - 16.0 * F64(feather) + pose.flap
    Curve { root, angle, bend: 24.0, length: (50.0 + 9.0 * F64(feather)) * size.pow(0.85) }.limb(
      :wings,
      :pale,
      [5.0, 11.0, 15.0, 4.0],
      size.pow(0.75),
    )
  })
}

pub data Bounds { low: Point, high: Point }

pub fn Figure.bounds(self) -> Bounds {
  var low = xy(0.0, 0.0), high = xy(0.0, 0.0)
  for limb in @limbs {
    for disc in limb.discs {
      low = low.min(disc.middle - xy(disc.radius, disc.radius))
      high = high.max(disc.middle + xy(disc.radius, disc.radius))
    }
  }

  Bounds { low, high }
}
