part of march

spec fn is_under_way(
  scene: Scene,
  rays: Rays,
  skyline: Skyline,
  stops: [Depth],
  covers: [Levels],
  strip: Strip,
) -> Bool {
  skyline.follows(scene, rays.left)
    and can_cover(scene, rays.left, stops, covers, skyline.drawn())
    and has_spans(strip, scene, rays.left, skyline.drawn())
}

proof fn starts_at_floor(scene: Scene, rays: Rays, floor: Levels, start: Size) {
  require scene.has(rays), every k in 0..lanes { floor[k] == scene.floor(rays.left + k) }
  require rays.first_entry < start <= 1 << 17, is_sampled(start, scene.sharp)
  require every depth in rays.first_entry + 1..start { not is_sampled(depth, scene.sharp) }
  claim scene.is_skyline(floor, rays.left, start - 1)
  claim band_start(band_of(start, scene.sharp), scene.sharp, start) == start

  passes_over(scene, floor, rays.left, 0, start - 1)
  starts_in_band(start, band_of(start, scene.sharp), scene.sharp)
}

proof fn starts_in_band(start: Size, band: Band, sharp: Distance) {
  require 1 <= start <= 1 << 17,
    is_sampled(start, sharp),
    is_halved_by(start, band, sharp * steps_per_cell + 1)
  claim band_start(band, sharp, start) == start and start <= band_last(band, sharp)

  if band > 0 { gap_after_band(band - 1, sharp) }
}

// After a band's last step, there's no sample before the next band's first.
proof fn ends_band(scene: Scene, rays: Rays, levels: Levels, all: Steps, start: Size) {
  require scene.has(rays),
    1 <= start <= 1 << 17,
    is_sampled(start, scene.sharp),
    band_of(start, scene.sharp) <= all.band <= 15
  require all.first == band_start(all.band, scene.sharp, start),
    all.last == min(band_last(all.band, scene.sharp), rays.last_exit)
  require scene.is_skyline(levels, rays.left, max(all.first - 1, all.last))

  spec next = band_start(all.band + 1, scene.sharp, start)
  claim scene.is_skyline(levels, rays.left, next - 1)

  spec first_band = band_of(start, scene.sharp)
  starts_in_band(start, first_band, scene.sharp)
  prove band_last(first_band, scene.sharp) <= band_last(all.band, scene.sharp)

  gap_after_band(all.band, scene.sharp)
  passes_over(scene, levels, rays.left, max(all.first - 1, all.last), next - 1)
}

proof fn past_last_band(sharp: Distance, start: Size, end: Size) {
  require 1 <= start <= 1 << 17, end <= max_depth_steps

  spec band = max(band_of(start, sharp), band_of(end, sharp) + 1)
  claim band_start(band, sharp, start) > end
}

proof fn ends_at_gap(scene: Scene, rays: Rays, levels: Levels, next: Int) {
  require scene.has(rays), next > rays.last_exit, scene.is_skyline(levels, rays.left, next - 1)
  claim scene.is_top(levels, rays.left)

  reaches_top(scene, levels, rays.left, next - 1)
}
