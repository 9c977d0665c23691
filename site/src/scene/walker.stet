// The rules seat a monkey at once. A Walker is its figure in the picture, which has to get there.
import ../rules/grid { Spot }
import ../rules/outcome { Guest }
import ../rules/paths { explore, route_to }
import ../rules/seating { seats_per_pool }
import ./layout { Point, aim_nearest, center }

const speed = 260.0

pub data Walker { position: Point, route: List<Point> = [] }

pub type Pose = hopping | sitting | soaking

// A monkey keeps its seat in a bath that's too hot or too cold, but waits on the rim.
fn gets_in(guest: Guest) -> Bool { guest.mood is :content | :wrong_company }

fn resting_place(guest: Guest) -> (Spot, Point) {
  seat = guest.seat else return (guest.monkey.home, center(guest.monkey.home).moved(0, 9))
  spot = seat.bath.span.spots()[seat.number / seats_per_pool]
  aside = if seat.number % seats_per_pool == 0 { -22.0 } else { 22.0 }
  (spot, center(spot).moved(aside, if gets_in(guest) { 6.0 } else { -18.0 }))
}

pub fn Walker.resting(guest: Guest) -> Walker { Walker { position: resting_place(guest).1 } }

pub fn Walker.pose(self, guest: Guest) -> Pose {
  if not @route.is_empty() { return :hopping }
  if gets_in(guest) { :soaking } else { :sitting }
}

pub fn Walker.advance(edit self, guest: Guest, walkable: [Spot], seconds: F64) {
  (spot, goal) = resting_place(guest)
  if (@route.last() else @position) != goal { @route = @waypoints_to(spot, walkable) + [goal] }

  var reach = speed * seconds
  while not @route.is_empty() {
    distance = (@route[0].x - @position.x).hypot(@route[0].y - @position.y)
    if distance > reach {
      @position = @position.toward(@route[0], reach / distance)
      return
    }

    reach -= distance
    @position = @route.remove(0)
  }
}

// A monkey that has been stranded by a new stream has no way round, so it makes one straight leap.
fn Walker.waypoints_to(self, goal: Spot, walkable: [Spot]) -> List<Point> {
  here = aim_nearest(@position).spot
  route = route_to(goal, explore(here, walkable)) else return []
  route.filter(spot => spot != here and spot != goal).map(spot => center(spot).moved(0, 16))
}
