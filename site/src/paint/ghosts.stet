// The elk of the valley left alone, played by a second troupe while the year is painted.
import ../rules/valleys { LeftAlone }
import ./puppets { ElkId, Pose, Troupe }

pub type Ghosts { troupe: Troupe? = none, year: Int = 0 }

pub fn Ghosts.new() -> Ghosts { Ghosts {} }

// Each year's ghosts step out of the `living`, even if the brush was never lifted in between.
pub fn Ghosts.follow(edit self, alone: LeftAlone?, living: Troupe, phase: F32) {
  other = alone else {
    @troupe = none
    return
  }

  if other.valley.year != @year { self = Ghosts { troupe: living, year: other.valley.year } }
  if edit @troupe is some(troupe) { troupe.follow(other.valley, phase) }
}

pub fn Ghosts.poses(self, is_wanted: fn(ElkId) -> Bool) -> List<Pose> {
  troupe = @troupe else return []
  var poses = List<Pose>()
  for id, pose in troupe.poses {
    if is_wanted(id) { poses.push(Pose { ..pose, is_ghost: true }) }
  }

  poses
}
