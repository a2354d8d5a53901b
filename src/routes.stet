// How a tile set gets from each terrain to a given one, such as from grass by sand to water.
import ./tile_set { Terrain, TileSet }

// The shortest route to the goal from each terrain that has one. A route starts with the goal and
// ends with its terrain, so the item at n is the one that belongs n corners away from the goal.
pub type Routes { routes: Map<Terrain, List<Terrain>> }

// Of routes that are equally short, the one through the terrain that's declared first wins.
pub fn Routes.to(set: TileSet, goal: Terrain) -> Routes {
  var routes = Map<Terrain, List<Terrain>>(), waiting = Deque<Terrain>()
  routes[goal] = [goal]
  waiting.push_back(goal)
  while waiting.pop_front() is some(near) {
    for far, _ in set.terrains {
      if set.joins(near, far) and not routes.has(far) {
        routes[far] = routes[near] + [far]
        waiting.push_back(far)
      }
    }
  }

  Routes { routes }
}

// How many joins there are between this terrain and the goal, or none if no route leads there.
pub fn Routes.distance(self, from: Terrain) -> Int? { (try @routes.get(from)).size - 1 }

pub fn Routes.longest(self) -> Int {
  var longest = 0
  for _, route in @routes { longest = max(longest, route.size - 1) }
  longest
}

// The terrain on the route from `from` that's `distance` joins from the goal.
pub fn Routes.on_the_way(self, from: Terrain, distance: Int) -> Terrain { @routes[from][distance] }
