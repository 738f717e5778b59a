// Turns a rig's dials until it draws some frames' poses more like their silhouettes. It only
// proposes readings: calibrate.stet decides by `fit`'s own scores whether they're better.
import random { Rng }
import ./align { Sighting, align }
import ./batch { Batch }
import ./breeding { Mutation, is_mutated }
import ./dials { Dial, Readings, dials_of, shift_dials }
import ./drift
import ./leeway { Leeway, Travel }
import ./pose { Part, Pose }
import ./rig { Rig }
import ./score { Scorer }

type Frame { scorer: Scorer, pose: Pose, scores: List<Int> = [] }

fn Frame.score(edit self, rig: Rig, pose: Pose) -> Int {
  var batch = Batch(rig, pose, Part.all)
  batch.project(rig)
  @scorer.count_to_the_end(batch.views, 0, Int.max_value()) else panic("no score is that high")
}

// Some readings, and the total score that they give the frames' poses.
data Trial { readings: Readings, total: Int }

// How widely and how long each kind of search goes. Its trials are scattered so that they move an
// outline by up to a share of the insect's reach.
table DialPass | share: F64 | scattered: Size | population: Size | generations: Size {
  camera       | 0.5        | 200             | 12               | 10
  wide         | 0.25       | 300             | 64               | 60
  fine         | 0.002      | 32              | 24               | 40
}

type Tuner { leeway: read Leeway, frames: List<Frame>, rng: Rng, readings: Readings }

// Looks for readings that do better than `start`, which has to make a valid rig.
pub fn tune(leeway: Leeway, start: Readings, sightings: [Sighting]) -> Readings {
  if sightings.is_empty() { return start }
  var tuner = Tuner {
    leeway,
    frames: sightings.map(seen => Frame { scorer: Scorer(seen.silhouettes), pose: seen.pose }),
    rng: random.new(1),
    readings: start,
  }

  all = dials_of(leeway.file)
  for camera in leeway.free_cameras() { _ = tuner.improve(shift_dials(camera), :camera) }
  total = tuner.improve(all, :wide)
  tuner.align(sightings, total)
  tuner.undo_drift()
  _ = tuner.improve(all, :fine)
  tuner.undo_idle_turns()
  tuner.readings
}

fn Tuner.rig(self) -> Rig {
  @leeway.rig_with(@readings) else panic("only a valid rig is kept")
}

const aligning_steps = 30

// Moves the dials and the poses together, if that lowers their total.
fn Tuner.align(edit self, take sightings: List<Sighting>, total: Int) {
  var readings = @readings
  for _ in 0..aligning_steps { align(@leeway, edit readings, edit sightings) }
  rig = @leeway.rig_with(readings) else panic("aligning keeps a rig valid")
  var aligned = 0
  for i, edit frame in @frames { aligned += frame.score(rig, sightings[i].pose) }
  if aligned >= total { return }
  @readings = readings
  for i, edit frame in @frames { frame.pose = sightings[i].pose }
}

// Brings the cameras back into line with any that's held.
fn Tuner.undo_drift(edit self) {
  var poses = @frames.map(frame => frame.pose)
  drift.undo(@leeway, edit @readings, edit poses)
  for i, edit frame in @frames { frame.pose = poses[i] }
}

// Scores each proposal. One that makes a rig that `fit` would refuse has the worst total.
fn Tuner.judge(edit self, proposals: [Readings]) -> List<Trial> {
  rigs = proposals.map(readings => @leeway.rig_with(readings))
  @frames.parallel_each((_, edit frame) => {
    frame.scores.clear()
    for proposed in rigs {
      frame.scores.push(if proposed is some(rig) { frame.score(rig, frame.pose) } else { 0 })
    }
  })

  List.filled_by(proposals.size, i => Trial {
    readings: proposals[i],
    total: if rigs[i] is none { Int.max_value() } else { @frames.sum(frame => frame.scores[i]) },
  })
}

// Searches some of the dials as search.stet does a pose's axes, and returns the best total. The
// readings are only changed for a lower one.
fn Tuner.improve(edit self, moving: [Dial], pass: DialPass) -> Int {
  rig = @rig()
  travels = moving.map(dial => @leeway.travel(dial))
  spreads = moving.map(dial => pass.share * @leeway.stride(dial, rig))
  var proposals: List<Readings> = [@readings]
  for _ in 0..pass.scattered {
    var readings = copy @readings
    for i, dial in moving {
      readings.at(dial) = near(readings.at(dial), spreads[i], travels[i], edit @rng)
    }

    proposals.push(readings)
  }

  var population = @judge(proposals)
  before = population[0].total
  population.sort_by(member => member.total)
  population.truncate(pass.population)
  for _ in 0..pass.generations {
    if population[0].total == 0 { break }
    children = population.map(parent => child(parent, population, moving, travels, edit @rng))

    // A tie goes to the child, so that the population can cross ground where no pixel changes.
    for i, judged in @judge(children) {
      if judged.total <= population[i].total { population[i] = judged }
    }

    population.sort_by(member => member.total)
  }

  if population[0].total < before { @readings = population[0].readings }
  population[0].total
}

// Picks evenly among a dial's values that are within `spread` of `center`.
fn near(center: F64, spread: F64, travel: Travel, edit rng: Rng) -> F64 {
  (low, high) = (max(center - spread, travel.low), min(center + spread, travel.high))
  travel.nearest(low + (high - low) * rng.float())
}

fn child(
  parent: Trial,
  population: [Trial],
  moving: [Dial],
  travels: [Travel],
  edit rng: Rng,
) -> Readings {
  mutation = Mutation.choose(population.size, edit rng)
  leader = population[mutation.leader].readings
  from = population[mutation.from].readings
  to = population[mutation.to].readings
  var readings = copy parent.readings
  for i, dial in moving {
    if is_mutated(edit rng) {
      way = leader.at(dial) - readings.at(dial) + to.at(dial) - from.at(dial)
      readings.at(dial) = travels[i].nearest(readings.at(dial) + mutation.weight * way)
    }
  }

  readings
}

// A dial that the frames say nothing of, such as a hidden wing's, drifts as the others are
// searched. This gives it back its given value.
fn Tuner.undo_idle_turns(edit self) {
  for dial in dials_of(@leeway.file) {
    var undone = copy @readings
    undone.at(dial) = @leeway.travel(dial).given
    judged = @judge([copy @readings, undone])
    if judged[1].total <= judged[0].total { @readings = undone }
  }
}
