part of fan

spec fn is_stretch(found: Stretch?, entry: Int, exit: Int) -> Bool {
  entry == (found?.near else 1) - 1 and exit == (found?.far else 0)
}

proof fn same_stretch(
  ray: Ray,
  found: Stretch?,
  columns: Side,
  rows: Side,
  reach: Depth,
  entry: Int,
  exit: Int,
) {
  require exit <= reach and (0 <= entry < exit or (entry == 0 and exit == 0))
  require every depth in 1..=reach {
    (entry < depth <= exit)
      == (is_inside(ray.x, ray.dx, columns, depth) and is_inside(ray.y, ray.dy, rows, depth))
  }

  require ray.over_map(columns, rows, reach) == found
  claim is_stretch(found, entry, exit)

  if entry < exit {
    prove is_inside(ray.x, ray.dx, columns, entry + 1) and is_inside(ray.y, ray.dy, rows, entry + 1)
    prove is_inside(ray.x, ray.dx, columns, exit) and is_inside(ray.y, ray.dy, rows, exit)
  }

  if found is some(stretch) {
    prove is_inside(ray.x, ray.dx, columns, stretch.near)
      and is_inside(ray.y, ray.dy, rows, stretch.near)
    prove is_inside(ray.x, ray.dx, columns, stretch.far)
      and is_inside(ray.y, ray.dy, rows, stretch.far)
  }
}

// Says that a fan's steps, depths and positions fit the chip's registers.
pub spec fn Fan.is_in_range(self, view: View) -> Bool {
  every x in 0..@dxs.size {
    @exits[x] <= max_depth_steps
      and -cell <= @dxs[x] <= cell
      and -cell <= @dys[x] <= cell
      and every depth in Int(@entries[x]) + 1..Int(@exits[x]) + 1 {
        0 <= along(view.x, @dxs[x], depth) < 1 << 31
          and 0 <= along(view.y, @dys[x], depth) < 1 << 31
      }
  }
}
