part of march

proof fn sample_under_peak(
  scene: Scene,
  rays: Rays,
  steps: Steps,
  grid: Grid,
  k: Int,
  west: Int,
  north: Int,
  peak: Int,
  depth: Int,
) {
  require scene.has(rays),
    0 <= k < lanes,
    1 <= steps.first <= depth <= steps.last < scene.ladder.size
  require rays.is_corner(k, steps.first, steps.last, west, north), 0 <= west, 0 <= north
  require scene.peaks.suits(grid, (steps.last - steps.first) * rays.pace),
    scene.peaks.is_peak(grid, west, north, peak),
    0 <= peak <= 65_535

  spec near = scene.ladder[steps.first].scale
  spec far = scene.ladder[steps.last].scale
  claim scene.level(rays.left + k, depth) <= scene.view.level(
    peak * height_unit,
    if peak * height_unit > scene.view.altitude { near } else { far },
  )

  ray_of_column(scene, rays, k, depth)
  if scene.has_sample(rays.left + k, depth) {
    (x, y, is_coarse) =
      (rays.x_at(k, depth), rays.y_at(k, depth), scene.is_coarse(rays.left + k, depth))
    is_under_peak(
      scene.peaks,
      grid,
      (steps.last - steps.first) * rays.pace,
      west,
      north,
      peak,
      x,
      y,
      is_coarse,
    )
    scale_shrinks(scene.view.width, scene.view.cell_size, steps.first, depth)
    scale_shrinks(scene.view.width, scene.view.cell_size, depth, steps.last)
    looks_no_higher(
      scene.view,
      ground_height(scene.memory.land, x, y, is_coarse),
      peak * height_unit,
      scene.ladder[depth].scale,
      near,
      far,
    )
    unfold scene.level(rays.left + k, depth)
  }
}
