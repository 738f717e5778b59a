// A rig is all that stays the same from frame to frame: the cameras, the insect and its limits.
import vectors { vec3 }
import ./camera { Camera }
import ./insect { Insect }
import ./mask { Mask }
import ./pose { Limits, Part, Pose, steps_per_unit }
import ./raster { Ellipse }

pub data Rig { cameras: List<Camera>, insect: Insect, limits: Limits }

// The ellipses that each camera sees, in the rig's order.
pub type Views = List<List<Ellipse>>

pub fn Rig.empty_views(self) -> Views { @cameras.map(_ => List<Ellipse>()) }

// Replaces `views` with those of some parts of a pose. It reuses their memory, since it's called
// for every trial.
pub fn Rig.project(self, pose: Pose, parts: [Part], edit views: Views) {
  for edit view in views { view.clear() }
  body = insect.body_frame(pose)
  for part in parts {
    if not pose.has(part) { continue }
    frame = body.times(@insect.joint(part, pose))
    for piece in @insect.shape_of(part) {
      placed = frame.times(piece)
      for i, camera in @cameras {
        views[i].push(Ellipse(camera.outline(placed), camera.extent))
      }
    }
  }
}

// Returns each camera's silhouette of some parts of a pose.
pub fn Rig.draw(self, pose: Pose, parts: [Part] = Part.all) -> List<Mask> {
  var views = @empty_views()
  @project(pose, parts, edit views)
  List.filled_by(views.size, i => raster.draw(views[i], @cameras[i].extent))
}

// Says whether the insect is wholly in front of a camera in every pose that the limits allow.
pub fn Rig.stays_in_front_of(self, camera: Camera) -> Bool {
  (xs, ys, zs) = (@limits.range(:x), @limits.range(:y), @limits.range(:z))
  for x in [xs.low, xs.high] {
    for y in [ys.low, ys.high] {
      for z in [zs.low, zs.high] {
        corner = vec3(F64(x), F64(y), F64(z)) / F64(steps_per_unit)
        if not camera.faces(corner, @insect.reach()) { return false }
      }
    }
  }

  true
}
