// A fantasy console that flies over height maps.

pub module

import ./chip/air { Air }
import ./chip/billboard { are_all }
import ./chip/budget { Budget }
import ./chip/clearance { clears_ground_under, clears_nearest_ground }
import ./chip/color
import ./chip/cycles
import ./chip/detail
import ./chip/fan { Fan }
import ./chip/follow as following
import ./chip/frame
import ./chip/ladder { Rung, is_ladder, ladder }
import ./chip/landscape
import ./chip/loader { Loader, cells_per_tile }
import ./chip/marks as marking { Mark, marks_along, project_marks }
import ./chip/memory { TileMemory, new_tiles }
import ./chip/path
import ./chip/peaks { Peaks }
import ./chip/picture { Picture }
import ./chip/render { render, scan_and_load }
import ./chip/report {
  gives_up_no_more, has_pixels_of, keeps_the_foreground, keeps_the_near_trail, reports_truly,
}
import ./chip/scene { Scene }
import ./chip/screen { Screen }
import ./chip/signposts as posting { Post, Posts }
import ./chip/sprite
import ./chip/trail as route
import ./chip/view { Depth, View, cell, steps_per_cell }

pub type Color = color.Color
pub type Side = landscape.Side
pub type CellSize = landscape.CellSize
pub type Landscape = landscape.Landscape
pub type BadGrid = landscape.BadGrid
pub type Camera = view.Camera
pub type BadCamera = view.BadCamera
pub type ScreenSide = view.ScreenSide
pub type Sprite = sprite.Sprite
pub type BadSprite = sprite.BadSprite
pub type Signpost = posting.Signpost
pub type Point = route.Point
pub type Trail = route.Trail
pub type BadTrail = route.BadTrail
pub type RefusedTrail = marking.RefusedTrail
pub type Following = following.Following
pub type BadFollowing = following.BadFollowing
pub type Frame = frame.Frame
pub type Sacrifice = frame.Sacrifice
pub type Distance = detail.Distance

// The console's hardware and settings.
pub data Specs {
  width: ScreenSide = 320,
  height: ScreenSide = 200,
  view_distance: Distance = 800,
  cycle_budget: Size = 1_000_000,        // For each frame.
  tile_slots: Size = 128,                // How many tiles of 32 by 32 cells the memory holds.
  load_rate: Size = 3 * cells_per_tile,  // How many cells the loader copies during a frame.
  sky: Color = 0x4f_8fdc,
  haze: Color = 0xcf_e0ee,
}

pub type BadSetup =
  | budget_too_small(Size)  // This holds the least that fills the screen at the lowest detail.
  | signpost_off_map(Size)  // This holds the signpost's position in the list.

BadSetup is Shown {
  fn text(self) -> Text {
    match self {
      :budget_too_small(needed) => "this screen needs a cycle_budget of at least {needed}"
      :signpost_off_map(index) => "signpost {index} isn't on the map"
    }
  }
}

fn Specs.reach(self) -> Depth { @view_distance * steps_per_cell }

// A console with a map in it. It remembers which tiles are loaded from one frame to the next.
pub type Machine {
  pub readonly specs: Specs,
  land: Landscape,
  posts: Posts,
  laid: List<Mark> = [],
  memory: TileMemory,
  loader: Loader,
  peaks: Peaks,
  air: Air,
  ladder: List<Rung>,
  screen: Screen,
} where specs.cycle_budget >= cycles.minimum(specs.width, specs.height)
  claim identical(@memory.land, @land) and @memory.slots.size <= @specs.tile_slots
  claim identical(@peaks.land, @land) and @air.reach == @specs.view_distance * steps_per_cell
  claim @screen.width == @specs.width and @screen.height == @specs.height
  claim is_ladder(@ladder, @specs.width, @land.cell_size, @air) and @air.haze == @specs.haze
  // A flight changes neither the map nor the console.
  claim every pub method {
    identical(@land, old @land)
      and @specs == old @specs
      and identical(@posts, old @posts)
      and @laid == old @laid
  }

pub fn Machine.new(take land: Landscape, specs: Specs = Specs {}, signs: [Signpost] = []) -> Machine
    fails BadSetup {
  claim if succeeds { identical(result.land, old land) and result.specs == specs }

  // Each signpost keeps its position in the list, and its own sprite.
  claim if succeeds { result.posts.are_of(signs) and result.laid.size == 0 }

  needed = cycles.minimum(specs.width, specs.height)
  if specs.cycle_budget < needed { fail :budget_too_small(needed) }

  var on_map = List<Post>()
  for index, sign in signs {
    on_map.push(Post.of(sign, land) else fail :signpost_off_map(index))
  }

  posts = Posts.new(on_map, specs.width, land.cell_size, specs.reach())
  memory = TileMemory.new(land, specs.tile_slots)
  peaks = Peaks.new(land)
  air = Air.new(specs.width, specs.sky, specs.haze, specs.reach())
  rungs = ladder(specs.width, land.cell_size, air)
  screen = Screen.new(specs.width, specs.height)
  Machine { specs, land, posts, memory, loader: Loader.new(), peaks, air, ladder: rungs, screen }
}

// Makes a console that also shows trails. It's apart from `new` so that a caller with no trails has
// no new failure to handle.
pub fn Machine.with_trails(
  take land: Landscape,
  trails: [Trail],
  specs: Specs = Specs {},
  signs: [Signpost] = [],
) -> Machine fails BadSetup | RefusedTrail {
  claim if succeeds { identical(result.land, old land) and result.specs == specs }
  claim if succeeds { result.posts.are_of(signs) }

  laid = marks_along(trails, land)
  Machine { ..Machine.new(land, specs, signs), laid }
}

// Fills the memory with the tiles that a camera needs most, as a loading screen would. Without it,
// a flight starts coarse and sharpens as the tiles arrive.
pub fn Machine.preload(edit self, camera: Camera) fails BadCamera {
  view = @view_of(camera)
  enough = (@memory.slots.size + 1) * cells_per_tile
  _ = @loader.run(edit @memory, @land, view, @specs.reach(), enough)
}

// Says whether the next frame will have this cell's tile in full.
pub fn Machine.is_loaded(self, x: Size, y: Size) -> Bool {
  claim result == (x < @land.columns and y < @land.rows and not @memory.lacks(x * cell, y * cell))

  x < @land.columns and y < @land.rows and @memory.is_loaded(@memory.tile_at(x, y))
}

fn Machine.view_of(self, camera: Camera) -> View {
  View.new(camera, @specs.width, @specs.height, @land.cell_size)
}

// Returns a camera for each frame, moving evenly from each waypoint to the next and ending on the
// last. The heading turns the shorter way round.
pub fn glide(waypoints: [Camera], frames_per_leg: Size) -> List<Camera> {
  require frames_per_leg > 0

  path.glide(waypoints, frames_per_leg)
}

// Returns cameras that follow a trail from its start to its end, as low as the clearance and the
// climb allow. Each is directly above its place on the trail, unless it's told to stand back.
pub fn follow(land: Landscape, trail: Trail, how: Following = Following {}) -> List<Camera>
    fails BadTrail | BadFollowing {
  claim if succeeds {
    every camera in result {
      clears_nearest_ground(land, camera.x, camera.y, camera.altitude, how.clearance)
    }
  }

  // Only standing back takes a camera off the map.
  claim if succeeds and how.back == 0.0 {
    every camera in result {
      clears_ground_under(land, camera.x, camera.y, camera.altitude, how.clearance)
    }
  }

  following.follow(land, trail, how)
}

// Draws a frame for each camera. If any of them is bad, it draws none. For a flight whose frames
// wouldn't all fit in memory, call `draw` for each camera.
pub fn Machine.fly(edit self, cameras: [Camera]) -> List<Frame> fails BadCamera {
  claim if succeeds { result.size == cameras.size }
  claim if succeeds {
    every frame in result { frame.cycles <= old @specs.cycle_budget }
  }

  for camera in cameras { _ = @view_of(camera) }
  var frames = List<Frame>()
  for camera in cameras { frames.push(@draw(camera)) }
  frames
}

// Draws the next frame. The tiles that the loader finishes meanwhile are ready for the one after.
pub fn Machine.draw(edit self, camera: Camera) -> Frame fails BadCamera {
  claim if succeeds { result.cycles <= @specs.cycle_budget }

  // Only a bad camera is refused, and never a frame whose tiles are missing.
  claim succeeds == ((old self).view_of(camera) succeeds)

  // The loader moves no more cells than its rate, and no more tiles arrive than the frame says.
  claim if succeeds {
    new_tiles(old @memory.slots, @memory.slots) <= result.tiles_loaded
      and result.tiles_loaded * 32 * 32 + @loader.cells_under_way()
        <= (old @loader).cells_under_way() + @specs.load_rate
  }

  // The frame is the plain picture of what was in the memory when it began, and its report is true.
  claim if succeeds {
    before = old self
    view = before.view_of(camera)
    scene = Scene {
      view,
      fan: Fan.new(view, before.land.columns, before.land.rows, before.specs.reach()),
      sharp: result.sacrifice.full_detail_distance,
      memory: before.memory,
      peaks: before.peaks,
      ladder: before.ladder,
      air: before.air,
      backdrop: before.air.backdrop(view),
    }

    signposts = before.posts.project(view, before.specs.reach(), before.memory)
    marks = project_marks(before.laid, view, before.specs.reach(), before.memory)
    picture = Picture { scene, posts: before.posts, signposts, laid: before.laid, marks }
    are_all(signposts, :signpost)
      and are_all(marks, :mark)
      and has_pixels_of(result, picture)
      and reports_truly(result, picture)
      and gives_up_no_more(result, picture, @specs.cycle_budget, @specs.view_distance)
      and keeps_the_foreground(result, picture, @specs.cycle_budget)
      and keeps_the_near_trail(result, picture, @specs.cycle_budget)
  }

  // Find what's in view.
  (view, reach) = (@view_of(camera), @specs.reach())
  fan = Fan.new(view, @land.columns, @land.rows, reach)
  signposts = @posts.project(view, reach, @memory)
  marks = project_marks(@laid, view, reach, @memory)

  // Share out the cycles, which decides the detail.
  budget = Budget.new(@specs.cycle_budget, @specs.view_distance, view, fan, signposts, marks)
  shares = budget.reserve()

  // Draw it on the screen.
  (sharp, backdrop) = (shares.plan.sharp, @air.backdrop(view))
  scene = Scene {
    view,
    fan,
    sharp,
    memory: @memory,
    peaks: @peaks,
    ladder: @ladder,
    air: @air,
    backdrop,
  }

  picture = Picture { scene, posts: @posts, signposts, laid: @laid, marks }
  rendering = render(edit @screen, picture, budget, shares)

  // Read the screen out, while the loader brings in tiles.
  (pixels, tiles_loaded) = scan_and_load(
    @screen,
    backdrop,
    edit @loader,
    edit @memory,
    @land,
    view,
    reach,
    @specs.load_rate,
  )
  rendering.into_frame(pixels, tiles_loaded)
}
