// Looks for the rig with the lowest total score on a sample of frames. tune.stet proposes rigs, and
// one is only kept if `fit` itself gives it a lower total.
import parallel
import ./align { Sighting }
import ./answer { Fit }
import ./dials { Readings }
import ./evidence { MinPixels }
import ./fit
import ./leeway { Leeway }
import ./mask { Mask }
import ./pose { Pose }
import ./recenter { looks_sound, recenter }
import ./rig_file { RigFile }
import ./settings { Attempts, Settings }
import ./tune { tune }

pub type SampleSize = Int where it >= 1

// Returns the frames that are in the sample, which is spread evenly from the first one on.
pub fn sample_of(frames: [Text], size: SampleSize) -> List<Text> {
  claim if frames.size <= size { result == frames }
  claim if frames.size > size {
    result.size == size and every k in 0..size { result[k] == frames[k * frames.size / size] }
  }

  if frames.size <= size { return frames }
  List.filled_by(size, k => frames[k * frames.size / size])
}

// Each frame of the sample has a silhouette for each camera.
pub type Sample = [[Mask]]

spec fn saw_nothing(sample: Sample, camera: Int) -> Bool {
  every silhouettes in sample {
    0 <= camera < silhouettes.size and silhouettes[camera].pixels_in(true) == 0
  }
}

// The options of `fit` that calibrating has too.
pub data Fitting { attempts: Attempts, min_pixels: MinPixels? }

// A rig, and what `fit` makes of each frame with it.
pub data Judged { file: RigFile, fits: List<Fit> }

pub fn Judged.total(self) -> Int { @fits.sum(found => found.score) }

fn Judged.shows_a_wing(self) -> Bool {
  @fits.any(found => found.pose.has(:left_wing) or found.pose.has(:right_wing))
}

// Says that `fit` accepts the rig, and gives just these answers with it.
pub spec fn Judged.is_exact(self, sample: Sample, fitting: Fitting) -> Bool {
  @file.rig() returns rig and @fits.size == sample.size and every i, silhouettes in sample {
    identical(
      @fits[i],
      fit.fit(rig, silhouettes, Settings.of(rig, fitting.attempts, fitting.min_pixels)),
    )
  }
}

fn judge(file: RigFile, sample: Sample, fitting: Fitting) -> Judged {
  claim identical(result.file, file) and result.is_exact(sample, fitting)

  rig = file.rig() catch _ { panic("only a valid rig is judged") }
  settings = Settings.of(rig, fitting.attempts, fitting.min_pixels)
  Judged { file, fits: parallel.map(sample, silhouettes => fit.fit(rig, silhouettes, settings)) }
}

pub data Calibration { before: Judged, after: Judged }

const max_rounds = 4

// The leeway's own rig has to be valid.
pub fn calibrate(leeway: Leeway, sample: Sample, fitting: Fitting) -> Calibration uses nothing {
  claim identical(result.before.file, leeway.file)
  claim result.before.is_exact(sample, fitting) and result.after.is_exact(sample, fitting)

  // It never makes things worse, and changes nothing unless that makes them better.
  claim result.after.total() < result.before.total() or identical(result.after, result.before)
  claim leeway.allows(result.after.file)

  // Nobody loses the wings that they measured to a sample in which no wing has angles.
  claim result.after.shows_a_wing()
    or (result.after.file.wing_scale == leeway.file.wing_scale
      and result.after.file.wing.hinge == leeway.file.wing.hinge)

  // Nor is a camera moved on the evidence of masks that have no black pixel.
  claim every i, camera in leeway.file.cameras {
    if saw_nothing(sample, i) { result.after.file.cameras[i].shift == camera.shift }
  }

  // A blank mask is matched by any shift that keeps the insect out of it.
  blank = List
    .filled_by(leeway.file.cameras.size, i => i)
    .filter(i => sample.all(silhouettes => silhouettes[i].black_count() == 0))
  held = Leeway { ..leeway, held_cameras: leeway.held_cameras + blank }
  before = judge(leeway.file, sample, fitting)
  Calibration { before, after: best_rig(held, before, sample, fitting) }
}

fn best_rig(leeway: Leeway, before: Judged, sample: Sample, fitting: Fitting) -> Judged {
  claim if before.is_exact(sample, fitting) { result.is_exact(sample, fitting) }
  claim result.total() < before.total() or identical(result, before)
  claim if identical(before.file, leeway.file) {
    leeway.allows(result.file) and (result.shows_a_wing() or leeway.has_given_wings(result.file))
  }

  var best = descend(leeway, before, sample, fitting)
  if fresh_start(leeway, sample, fitting) is some(start) {
    rival = descend(leeway, start, sample, fitting)
    if rival.total() < best.total() { best = rival }
  }

  if best.shows_a_wing() or leeway.has_given_wings(best.file) { return best }

  // Wings that were laid along the rim of a large body were tuned to it, before it grew over them.
  with_given_wings(leeway, before, Readings.of(best.file), sample, fitting)
}

// Puts back a tuned rig's wings, and retunes the rest. It returns `before` unless that's beaten.
fn with_given_wings(
  leeway: Leeway,
  before: Judged,
  tuned: Readings,
  sample: Sample,
  fitting: Fitting,
) -> Judged {
  claim identical(result, before)
    or (result.total() < before.total()
      and result.is_exact(sample, fitting)
      and leeway.allows(result.file)
      and leeway.has_given_wings(result.file))

  held = Leeway { ..leeway, holds_wings: true }

  // With wings of their given size, the larger body might reach a camera.
  start = if held.rig_with(tuned) is none {
    before
  } else {
    judge(held.adjusted(tuned), sample, fitting)
  }

  found = descend(held, start, sample, fitting)
  if found.total() < before.total() { found } else { before }
}

// Retunes a rig for as long as that lowers its total.
fn descend(leeway: Leeway, start: Judged, sample: Sample, fitting: Fitting) -> Judged {
  claim if start.is_exact(sample, fitting) { result.is_exact(sample, fitting) }
  claim if leeway.allows(start.file) { leeway.allows(result.file) }
  claim result.total() < start.total() or identical(result, start)

  var best = start
  for _ in 0..max_rounds {
    file = retuned(leeway, best, sample)
    if file == best.file { break }
    found = judge(file, sample, fitting)
    if found.total() >= best.total() { break }
    best = found
  }

  best
}

// A rig may be so wrong that `fit` gives up the insect or its wings, which leaves nothing to tune
// it to. So this recenters the cameras, and tunes to the whole of each pose that the search ends
// on.
fn fresh_start(leeway: Leeway, sample: Sample, fitting: Fitting) -> Judged? {
  claim if result is some(start) {
    start.is_exact(sample, fitting) and leeway.allows(start.file)
  }

  rig = leeway.file.rig() catch _ { panic("the leeway's own rig is valid") }
  sound = sample.filter(silhouettes => looks_sound(rig, silhouettes))
  if sound.is_empty() { return none }
  readings = recenter(leeway, sound)
  fits = judge(leeway.adjusted(readings), sound, fitting).fits
  whole = List.filled_by(sound.size, i => Sighting {
    silhouettes: sound[i],
    pose: Pose { ..fits[i].pose, is_known: [true; 3] },
  })

  rough = judge(leeway.adjusted(tune(leeway, readings, whole)), sample, fitting)

  // That shrinks any wing that isn't really there, so tuning to just what shows has to follow.
  judge(retuned(leeway, rough, sample), sample, fitting)
}

// Tunes a rig to the poses that were fitted with it. A frame that's all unknown has the same
// score with any rig near this one, so it's left out.
fn retuned(leeway: Leeway, judged: Judged, sample: Sample) -> RigFile {
  claim leeway.allows(result)

  var seen = List<Sighting>()
  for i, found in judged.fits {
    if found.pose.has(:body) {
      seen.push(Sighting { silhouettes: sample[i], pose: found.pose })
    }
  }

  leeway.adjusted(tune(leeway, Readings.of(judged.file), seen))
}
