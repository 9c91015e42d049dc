part of scene

// Says that these are one strip's rays.
pub spec fn Scene.has(self, rays: Rays) -> Bool { @is_consistent() and rays.are_from(@view, @fan) }

pub proof fn ray_of_column(scene: Scene, rays: Rays, k: Int, depth: Int) {
  require scene.has(rays), 0 <= k < lanes

  spec column = rays.left + k
  claim scene.entry(column) == rays.entries[k] and scene.exit(column) == rays.exits[k]
  claim scene.x_at(column, depth) == rays.x_at(k, depth)
    and scene.y_at(column, depth) == rays.y_at(k, depth)
  claim if rays.entries[k] < depth <= rays.exits[k] {
    scene.memory.is_on_map(rays.x_at(k, depth), rays.y_at(k, depth))
      and 1 <= depth < scene.ladder.size
  }
}

// Says that a column's sample, if it has one at this depth, has its color at this address.
pub spec fn Scene.is_address(self, address: u32, column: Int, depth: Int) -> Bool {
  not @has_sample(column, depth)
    or @memory.is_address_of(address, @x_at(column, depth), @y_at(column, depth))
}
