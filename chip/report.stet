// What `Machine.draw` claims of a frame, in terms of its picture. This is only for claims.

import ./billboard { cycles_for }
import ./budget { Demands }
import ./detail { Distance }
import ./frame { Frame }
import ./picture { Picture }
import ./view { cell }

// A frame draws all of the signposts in view that it doesn't say it dropped.
spec fn signposts_drawn_in(frame: Frame, picture: Picture) -> Int {
  max(picture.signposts.size - frame.sacrifice.dropped_signposts.size, 0)
}

spec fn marks_drawn_in(frame: Frame, picture: Picture) -> Int {
  max(picture.marks.size - frame.sacrifice.dropped_marks, 0)
}

pub spec fn has_pixels_of(frame: Frame, picture: Picture) -> Bool {
  frame.width == picture.scene.view.width
    and frame.height == picture.scene.view.height
    and picture.is_in(
      frame.pixels,
      signposts_drawn_in(frame, picture),
      marks_drawn_in(frame, picture),
    )
}

// The costs are written out here as README.md gives them, and don't come from the code's constants.
pub spec fn reports_truly(frame: Frame, picture: Picture) -> Bool {
  (scene, drawn_signposts, drawn_marks) =
    (picture.scene, signposts_drawn_in(frame, picture), marks_drawn_in(frame, picture))
  frame.cycles
      == frame.width * (16 + frame.height)
        + 4 * scene.samples_taken(0, frame.width)
        + cycles_for(picture.signposts[..drawn_signposts])
        + cycles_for(picture.marks[..drawn_marks])
    and frame.terrain_pixels == scene.terrain_pixels(0, frame.width)
    and frame.trail_pixels == picture.trail_pixels(drawn_signposts, drawn_marks, 0, frame.width)
    and frame.shown_signposts == picture.shown(drawn_signposts)
    and frame.sacrifice.full_detail_distance == scene.sharp
    and frame.sacrifice.skipped_samples == scene.samples_skipped(0, frame.width)
    and frame.sacrifice.coarse_pixels == scene.coarse_pixels(0, frame.width)
    and frame.sacrifice.dropped_signposts
      == picture.signposts[drawn_signposts..].map(signpost => signpost.index)
    and frame.sacrifice.dropped_marks == picture.marks.size - drawn_marks
}

// The cycles were shared as some numbers of signposts and marks may reserve them.
pub spec fn gives_up_no_more(
  frame: Frame,
  picture: Picture,
  budget: Int,
  view_distance: Distance,
) -> Bool {
  any signposts in 0..=signposts_drawn_in(frame, picture) {
    any marks in 0..=marks_drawn_in(frame, picture) {
      is_shared(frame, picture, budget, view_distance, signposts, marks)
    }
  }
}

// The nearest signpost that's dropped wouldn't have fit, in half of the spare cycles or in what the
// terrain and the reserved marks left. The same goes for the nearest mark, after the signposts. Nor
// would one more cell of full detail, beside those that reserved their cycles.
pub spec fn is_shared(
  frame: Frame,
  picture: Picture,
  budget: Int,
  view_distance: Distance,
  signposts: Int,
  marks: Int,
) -> Bool {
  (fan, sharp) = (picture.scene.fan, picture.scene.sharp)
  (drawn_signposts, drawn_marks) =
    (signposts_drawn_in(frame, picture), marks_drawn_in(frame, picture))
  if frame.width > fan.exits.size or sharp > view_distance { return false }
  if not (0 <= signposts <= drawn_signposts and 0 <= marks <= drawn_marks) { return false }

  (entries, exits) = (fan.entries[..frame.width], fan.exits[..frame.width])
  signs = Demands { entries, exits, billboards: picture.signposts }
  trails = Demands { entries, exits, billboards: picture.marks }
  available = budget - frame.width * (16 + frame.height)
  remaining = available - cycles_for(picture.signposts[..signposts])
  unreserved = cycles_for(picture.marks[..drawn_marks]) - cycles_for(picture.marks[..marks])
  signs.may_reserve(signposts, available)
    and trails.may_reserve(marks, remaining)
    and (drawn_signposts == picture.signposts.size
      or (frame.cycles - unreserved + picture.signposts[drawn_signposts].cycles() > budget
        and cycles_for(picture.signposts[..drawn_signposts + 1]) > signs.spare(available) / 2))
    and (drawn_marks == picture.marks.size
      or (frame.cycles + picture.marks[drawn_marks].cycles() > budget
        and cycles_for(picture.marks[..drawn_marks + 1]) > trails.spare(remaining) / 2))
    and (sharp == view_distance or trails.cycles(sharp + 1, marks) > remaining)
}

// No signpost is dropped while the terrain has full detail as far out as it stands, unless it
// wouldn't fit, with those before it, even beside the lowest detail.
pub spec fn keeps_the_foreground(frame: Frame, picture: Picture, budget: Int) -> Bool {
  every at in signposts_drawn_in(frame, picture)..picture.signposts.size {
    picture.signposts[at].ahead > frame.sacrifice.full_detail_distance * cell
      or frame.width * (80 + frame.height) + cycles_for(picture.signposts[..at + 1]) > budget
  }
}

// The same goes for marks, beside the signposts that are drawn.
pub spec fn keeps_the_near_trail(frame: Frame, picture: Picture, budget: Int) -> Bool {
  least = frame.width * (80 + frame.height)
    + cycles_for(picture.signposts[..signposts_drawn_in(frame, picture)])
  every at in marks_drawn_in(frame, picture)..picture.marks.size {
    picture.marks[at].ahead > frame.sacrifice.full_detail_distance * cell
      or least + cycles_for(picture.marks[..at + 1]) > budget
  }
}
