// A rig is all that stays the same from frame to frame: the cameras, the insect and its limits.
import vectors { vec3 }
import ./camera { Camera }
import ./insect { Insect }
import ./mask { Mask }
import ./pose { Limits, Part, Pose, steps_per_unit }
import ./raster { Ellipse, Outline }

pub data Rig { cameras: List<Camera>, insect: Insect, limits: Limits }

// Returns the outlines that each camera sees of some parts of a pose.
pub fn Rig.outlines(self, pose: Pose, parts: [Part]) -> List<List<Outline>> {
  claim result.size == @cameras.size

  var views = @cameras.map(_ => List<Outline>())
  body = insect.body_frame(pose)
  for part in parts {
    if not pose.has(part) { continue }
    frame = body.times(@insect.joint(part, pose))
    for piece in @insect.shape_of(part) {
      placed = frame.times(piece)
      for i, camera in @cameras { views[i].push(camera.outline(placed)) }
    }
  }

  views
}

pub fn Rig.ellipses(self, pose: Pose, parts: [Part]) -> List<List<Ellipse>> {
  views = @outlines(pose, parts)
  List.filled_by(views.size, i => views[i].map(outline => Ellipse(outline, @cameras[i].extent)))
}

// Returns each camera's silhouette of some parts of a pose.
pub fn Rig.draw(self, pose: Pose, parts: [Part] = Part.all) -> List<Mask> {
  views = @ellipses(pose, parts)
  List.filled_by(views.size, i => raster.draw(views[i], @cameras[i].extent))
}

// Says that too few cameras see a pose's body to settle it. A pose that's all unknown has no body.
pub fn Rig.is_out_of_view(self, pose: Pose) -> Bool {
  pose.has(:body) and @cameras.count(camera => @sees_body(camera, pose)) < min(2, @cameras.size)
}

fn Rig.sees_body(self, camera: Camera, pose: Pose) -> Bool {
  body = insect.body_frame(pose)
  @insect.body.all(piece => camera.sees(body.transform_point(piece.at)))
}

// Says whether the insect is wholly in front of a camera in every pose that the limits allow.
pub fn Rig.stays_in_front_of(self, camera: Camera) -> Bool {
  (xs, ys, zs) = (@limits.range(:x), @limits.range(:y), @limits.range(:z))
  for x in [xs.low, xs.high] {
    for y in [ys.low, ys.high] {
      for z in [zs.low, zs.high] {
        corner = vec3(F64(x), F64(y), F64(z)) / F64(steps_per_unit)
        if not camera.faces(corner, @insect.reach()) { return false }
      }
    }
  }

  true
}
