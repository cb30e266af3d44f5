// Puts the whole picture together, and moves it smoothly from one shot to the next.
import browser
import ../rules/anatomy { figure_of, frozen_pose }
import ../rules/build { Build, Part, largest }
import ../rules/footprint { Bed, Footprint, bed_for }
import ../rules/grid { Cell, cells_where }
import ../rules/hold { last_holds }
import ../rules/kin { Creature }
import ../rules/point { Point, heading, middle_of }
import ../rules/wishes { Wish }
import ../shots { Shot }
import ./camera { Camera }
import ./cow { Cow }
import ./creature { draw_creature }
import ./effects { Effect, draw_breath, effect_seconds }
import ./gifts
import ./ice_picture { IcePicture }
import ./land
import ./pasture { draw_herd, draw_newborn, draw_young }
import ./pen { Pen, placed }
import ./marks { draw_first_hints, draw_hand, draw_last_holds, draw_reach, draw_salt }
import ./raven { draw_raven }
import ./sky { Light, draw_sky }

pub type Scene {
  shot: Shot,
  bed: Bed,
  ice: IcePicture,
  holds: List<Cell>,
  seconds: F64 = 0.0,
  shot_began: F64 = 0.0,
  light: Light = Light {},
  cow: Cow = Cow {},
  hand: Cell? = none,
  effects: List<Effect> = [],
}

pub fn Scene.new(shot: Shot) -> Scene {
  Scene { shot, bed: bed_for(shot.sleeper.born), ice: IcePicture(shot.ice), holds: holds_in(shot) }
}

fn holds_in(shot: Shot) -> List<Cell> {
  if shot.beat == :evening { last_holds(shot.ice, Footprint(shot.sleeper)) } else { [] }
}

pub fn Scene.cut_to(edit self, shot: Shot) {
  if shot == @shot { return }
  lost = cells_where(cell => @shot.ice.covers(cell) and not shot.ice.covers(cell))
  if shot.beat is not :evening {
    @effects.push(Effect { spill: :shards(lost), began: @seconds })
  }

  if shot.beat is :lapping(trickle, _) {
    @effects.push(Effect { spill: :brine(trickle), began: @seconds })
  }

  if not shot.ice.has_shape_of(@shot.ice) { @ice = IcePicture(shot.ice) }
  if shot.sleeper.born != @shot.sleeper.born { @bed = bed_for(shot.sleeper.born) }
  @holds = holds_in(shot)
  @shot = shot
  @shot_began = @seconds
}

// The cow watches `hand`, which is where the player would sprinkle.
pub fn Scene.advance(edit self, elapsed: F64, camera: Camera, hand: Cell?) {
  @seconds += elapsed
  @hand = hand
  @effects.retain(effect => @seconds - effect.began < effect_seconds)

  is_night = @shot.is_night()
  @light.night = faded(@light.night, is_night, 3.0 * elapsed)
  @light.morning = faded(@light.morning, not is_night and @shot.beat != :evening, 2.4 * elapsed)
  @cow.keep_right_of(camera.low.x)
  @cow.lean = faded(@cow.lean, is_night, 6.0 * elapsed)
  watched = if @shot.beat == :evening { hand else @shot.tongue } else { @shot.tongue }
  @cow.gaze = middle_of(watched).mix(@cow.gaze, (-22.0 * elapsed).exp())
}

// Moves `level` toward 1 if it's on, and otherwise toward 0.
fn faded(level: F64, is_on: Bool, amount: F64) -> F64 {
  target = if is_on { 1.0 } else { 0.0 }
  target + (level - target) * (-amount).exp()
}

// How far through its shot the scene is, from 0 to 1.
fn Scene.progress(self) -> F64 {
  min(1000.0 * (@seconds - @shot_began) / F64(max(@shot.duration.ms(), 1)), 1.0)
}

// `hue` is the color of the sleeper's coat.
pub fn Scene.draw(
  self,
  pen: Pen,
  camera: Camera,
  hue: Int,
  herd: [Creature],
  granted: [Wish],
  has_raven: Bool,
) {
  draw_sky(pen, camera, @light, @seconds)
  gifts.draw_in_sky(pen, granted, camera, @light, @seconds)
  land.draw_mountains(pen, camera)
  @cow.draw_body(pen, @seconds)
  @ice.draw_back(pen)
  if not @shot.is_free() { @draw_sleeper(pen, hue) }
  @ice.draw_front(pen)
  land.draw_glacier(pen)
  draw_young(pen, herd)
  if has_raven { draw_raven(pen, @seconds) }
  land.draw_ground(pen, camera)
  gifts.draw_in_pasture(pen, granted, camera, @seconds)
  @draw_pasture(pen, camera, herd)
  @draw_marks(pen)

  // The raven comes with the first creature to walk free, so until then the player needs hints.
  is_world_new = not has_raven
  if is_world_new and @shot.beat == :evening and @shot.sleeper.day == 1 { draw_first_hints(pen) }
  for effect in @effects { effect.draw(pen, @seconds) }
  @cow.draw_head(pen, @seconds, @tip_of_tongue())
  if @shot.beat is :dawn | :growing(_) {
    draw_breath(pen, @cow.mouth(@seconds), @bed.origin, @light.morning, @seconds)
  }
}

fn Scene.draw_marks(self, pen: Pen) {
  draw_last_holds(pen, @holds, @seconds)
  draw_salt(pen, @shot.ice)
  if @shot.beat != :evening { return }
  draw_reach(pen, @shot.tongue, @seconds)
  if @hand is some(hand) { draw_hand(pen, hand) }
}

fn Scene.draw_pasture(self, pen: Pen, camera: Camera, herd: [Creature]) {
  if @shot.beat == :leaving and not herd.is_empty() {
    draw_herd(pen, camera, herd[..herd.size - 1], @seconds)
    draw_newborn(pen, camera, herd, @bed, @progress(), @seconds)
  } else {
    draw_herd(pen, camera, herd, @seconds)
  }
}

fn Scene.tip_of_tongue(self) -> Point? {
  if @cow.lean < 0.06 { return none }
  @cow.mouth(@seconds).mix(@cow.gaze + heading(-1100.0 * @seconds) * 7.0, @cow.lean)
}

fn Scene.draw_sleeper(self, pen: Pen, hue: Int) {
  figure = figure_of(@shown_build(), frozen_pose)
  placed(pen, @bed.origin, @bed.scale, () => {
    draw_creature(pen, figure, hue, @shot.sleeper.is_uncovered(:head))
  })
}

fn Scene.shown_build(self) -> Build {
  to = @shot.sleeper.build
  :growing(from) = @shot.beat else return to
  left_to_grow = (1.0 - @progress()).powi(4)
  Build(part => {
    size = F64(to.size_of(part)) - F64(to.size_of(part) - from.size_of(part)) * left_to_grow
    size.round().to_int_clamped(from.size_of(part), largest)
  })
}
