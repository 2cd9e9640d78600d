// What the picture of the sky shows, as it catches up with the voyage. It's made from the logbook
// and the verdict alone, so neither the clouds nor the whale can give the wind away.
import ../rules/chart { Height }
import ../rules/logbook { Logbook }
import ../rules/voyage { Voyage }

pub data Scene {
  seconds: F64 = 0.0,
  hour: F64 = 0.0,
  facing: F64 = 1.0,         // 1 is east, and -1 is west.
  clouds_passed: F64 = 0.0,  // In hours of swimming, where west counts backward.
  sounded: Height? = none,
  line_out: F64 = 0.0,  // At 1, the lead has touched the ground.
  clouds_parted: F64 = 0.0,
  parcels_dropped: Int = 0,
  parcel_height: F64 = 0.0,  // At 1 the latest is at the whale, and at 0 it's in the cloud.
}

// The scene once everything has come to rest.
pub fn Scene.of(voyage: Voyage) -> Scene {
  log = voyage.log
  is_line_down = voyage.has_sounded_here() and voyage.verdict is none
  Scene {
    hour: F64(log.hour()),
    facing: facing_at(log, log.hour()),
    clouds_passed: List.filled_by(log.hour(), hour => facing_at(log, hour + 1)).sum(),
    sounded: log.soundings.last()?.height,
    line_out: if is_line_down { 1.0 } else { 0.0 },
    clouds_parted: if voyage.verdict is none { 0.0 } else { 1.0 },
    parcels_dropped: log.parcel_hours.size,
  }
}

// The whale keeps facing the way that it last swam, east or west.
fn facing_at(log: Logbook, hour: Size) -> F64 {
  latest = log.headings[..hour].last_where(heading => heading.eastward != 0)
  if latest is some(heading) and heading.eastward < 0 { -1.0 } else { 1.0 }
}

pub fn Scene.approach(edit self, goal: Scene, seconds: F64) {
  @seconds += seconds

  // A new height mustn't appear under a line that's still down from the last one.
  if @sounded != goal.sounded { @line_out = 0.0 }
  @sounded = goal.sounded
  @hour = glide(@hour, goal.hour, 3.0 * seconds)
  @facing = glide(@facing, goal.facing, 7.0 * seconds)
  @clouds_passed = glide(@clouds_passed, goal.clouds_passed, 2.5 * seconds)
  @line_out = step(@line_out, goal.line_out, 1.8 * seconds)
  @clouds_parted = step(@clouds_parted, goal.clouds_parted, 0.35 * seconds)
  if @parcels_dropped != goal.parcels_dropped { @parcel_height = 1.0 }
  @parcels_dropped = goal.parcels_dropped
  @parcel_height = step(@parcel_height, 0.0, 0.7 * seconds)
}

fn glide(from: F64, to: F64, rate: F64) -> F64 { to + (from - to) * (-rate).exp() }

fn step(from: F64, to: F64, most: F64) -> F64 { to.clamp(from - most, from + most) }
