// Draws a frame within its budget, and reads it out.

part proofs/render

import parallel
import ./billboard { are_nearest_first, are_on_screen, cycles_for, more_cost_more }
import ./budget { Budget, Demands, Shares, Spending, none_later_may_reserve }
import ./color { Color }
import ./detail { Plan }
import ./frame { Frame, Sacrifice }
import ./landscape { Landscape }
import ./loader { Loader, cells_per_tile }
import ./memory { TileMemory, new_tiles }
import ./picture { Picture }
import ./report {
  gives_up_no_more, has_pixels_of, is_shared, keeps_the_foreground, keeps_the_near_trail,
  reports_truly,
}
import ./scene { padding_is_empty, skips_the_difference }
import ./screen { Screen, reads_picture }
import ./view { Depth, ScreenSide, View, steps_per_cell }

// The parts of a frame that are known before the screen is read out and the loader runs.
pub data Rendering {
  width: ScreenSide,
  height: ScreenSide,
  cycles: Size,
  terrain_pixels: Size,
  trail_pixels: Size,
  shown_signposts: List<Size>,
  sacrifice: Sacrifice,
}

pub fn Rendering.into_frame(take self, take pixels: List<Color>, tiles_loaded: Size) -> Frame {
  claim (old self).is_part_of(result)
  claim result.pixels == old pixels and result.tiles_loaded == tiles_loaded

  Frame {
    width: @width,
    height: @height,
    pixels,
    cycles: @cycles,
    terrain_pixels: @terrain_pixels,
    trail_pixels: @trail_pixels,
    tiles_loaded,
    shown_signposts: take @shown_signposts,
    sacrifice: take @sacrifice,
  }
}

pub spec fn Rendering.is_part_of(self, frame: Frame) -> Bool {
  frame.width == @width
    and frame.height == @height
    and frame.cycles == @cycles
    and frame.terrain_pixels == @terrain_pixels
    and frame.trail_pixels == @trail_pixels
    and frame.shown_signposts == @shown_signposts
    and frame.sacrifice == @sacrifice
}

// Says that a budget was made for a picture.
pub spec fn is_budget_for(budget: Budget, picture: Picture) -> Bool {
  (view, fan) = (picture.scene.view, picture.scene.fan)
  view.width <= fan.exits.size
    and budget.for_screen == view.width * (16 + view.height)
    and budget.view_distance * steps_per_cell == picture.scene.air.reach
    and identical(budget.entries, fan.entries[..view.width])
    and identical(budget.exits, fan.exits[..view.width])
    and identical(budget.signposts, picture.signposts)
    and identical(budget.marks, picture.marks)
}

// Draws a picture's terrain, and as many of its signposts and marks as there turn out to be cycles
// for.
pub fn render(edit screen: Screen, picture: Picture, budget: Budget, shares: Shares) -> Rendering {
  proved require picture.scene.is_consistent() and screen.is_for(picture.scene.view)
  proved require are_nearest_first(picture.signposts) and are_nearest_first(picture.marks)
  proved require are_on_screen(picture.signposts, screen.width) and is_budget_for(budget, picture)
  proved require budget.is_reserved_as(shares) and picture.scene.sharp == shares.plan.sharp
  claim screen.is_for(picture.scene.view) and result.cycles <= budget.total
  claim result.sacrifice.full_detail_distance == picture.scene.sharp

  // The frame that's made from this and the screen's pixels is the picture, and its report is true.
  claim every frame: Frame {
    if result.is_part_of(frame) and screen.is_read_out(frame.pixels, picture.scene.backdrop) {
      has_pixels_of(frame, picture)
        and reports_truly(frame, picture)
        and gives_up_no_more(frame, picture, budget.total, budget.view_distance)
        and keeps_the_foreground(frame, picture, budget.total)
        and keeps_the_near_trail(frame, picture, budget.total)
    }
  }

  tally = screen.draw(picture, shares.signposts)
  proof {
    padding_is_empty(picture.scene, picture.scene.fan.exits.size)
    skips_the_difference(picture.scene, budget.view_distance, screen.width)
  }

  spent = budget.spend(shares, tally.samples)
  screen.add_signposts(picture, shares.signposts, spent.signposts)
  shown_signposts = screen.shown(picture, spent.signposts)
  trail_pixels = screen.add_marks(picture, spent.signposts, spent.marks)
  full_detail = Plan.new(budget.entries, budget.exits, budget.view_distance)
  rendering = Rendering {
    width: screen.width,
    height: screen.height,
    cycles: spent.cycles,
    terrain_pixels: tally.terrain_pixels,
    trail_pixels,
    shown_signposts,
    sacrifice: Sacrifice {
      full_detail_distance: shares.plan.sharp,
      skipped_samples: full_detail.samples - shares.plan.samples,
      coarse_pixels: tally.coarse_pixels,
      dropped_signposts: picture.signposts[spent.signposts..].map(signpost => signpost.index),
      dropped_marks: picture.marks.size - spent.marks,
    },
  }

  prove every frame: Frame {
    if rendering.is_part_of(frame) and screen.is_read_out(frame.pixels, picture.scene.backdrop) {
      has_pixels_of(frame, picture)
        and gives_up_no_more(frame, picture, budget.total, budget.view_distance)
        and keeps_the_foreground(frame, picture, budget.total)
        and keeps_the_near_trail(frame, picture, budget.total)
    }
  } by {
    reads_picture(screen, picture, spent.signposts, spent.marks, frame.pixels)
    spends_well(frame, picture, budget, shares, spent, tally.samples)
  }

  rendering
}

// Nothing reads the tile memory while the screen is read out, so another core can run the loader.
// A large screen needs every core for itself.
pub fn scan_and_load(
  screen: Screen,
  backdrop: [u32],
  edit loader: Loader,
  edit memory: TileMemory,
  land: Landscape,
  view: View,
  reach: Depth,
  load_rate: Size,
) -> (List<Color>, Size) {
  proved require identical(land, memory.land)
  claim screen.is_read_out(result.0, backdrop)
  claim new_tiles(old memory.slots, memory.slots) <= result.1
  claim result.1 * cells_per_tile + loader.cells_under_way()
    <= (old loader).cells_under_way() + load_rate
  claim identical(memory.land, land) and memory.slots.size == old memory.slots.size

  if screen.is_large() {
    return (screen.scan_out(backdrop), loader.run(edit memory, land, view, reach, load_rate))
  }

  parallel.both_complete(
    () => screen.scan_out(backdrop),
    () => loader.run(edit memory, land, view, reach, load_rate),
  )
}
