// Two routes through one ground, such as those that the player has dug.
import ./channel { Embers }
import ./geyser { Geyser }
import ./ground { Ground, Rock, Square }

// There's room for two routes. One belongs to a geyser only once it has reached that geyser's vent.
pub type Slot = Int where 0 <= it <= 1
pub const slots: List<Slot> = [0, 1]

// Each route lists its squares in order, starting beside the spring.
pub type Plan { pub readonly ground: Ground, pub readonly routes: [List<Square>; 2] }
  claim is_sound(@ground, @routes[0]) and is_sound(@ground, @routes[1])
  claim every square in @routes[0] { not @routes[1].has(square) }

// A route runs unbroken from the spring, avoids the rock and itself, and stops at any vent.
spec fn is_sound(ground: Ground, route: [Square]) -> Bool {
  every i in 0..route.size {
    route[i].touches(if i == 0 { ground.spring } else { route[i - 1] })
      and route[i] != ground.spring
      and not ground.magma.has(route[i])
      and not ground.granite.has(route[i])
      and every earlier in 0..i {
        route[earlier] != route[i] and ground.vent_at(route[earlier]) is none
      }
  }
}

pub fn Plan.new(take ground: Ground) -> Plan {
  claim result.ground == ground and result.routes[0].is_empty() and result.routes[1].is_empty()

  Plan { ground, routes: [[], []] }
}

pub spec fn Plan.is_undug(self) -> Bool { @routes[0].is_empty() and @routes[1].is_empty() }

pub fn Plan.tip(self, slot: Slot) -> Square { @routes[slot].last() else @ground.spring }

pub spec fn Plan.leads_to(self, slot: Slot, geyser: Geyser) -> Bool {
  @routes[slot].last() == @ground.vents.at(geyser)
}

pub fn Plan.is_finished(self, slot: Slot) -> Bool {
  claim result == (@leads_to(slot, :small) or @leads_to(slot, :big))

  @ground.vent_at(@tip(slot)) is not none
}

pub fn Plan.slot_at(self, square: Square) -> Slot? {
  if @routes[0].has(square) { 0 } else if @routes[1].has(square) { 1 } else { none }
}

pub fn Plan.slot_of(self, geyser: Geyser) -> Slot? {
  claim every slot: Slot { (result == slot) == @leads_to(slot, geyser) }

  slots.first_where(slot => @ground.vent_at(@tip(slot)) == geyser)
}

// The squares of a geyser's channel. There are none until it's connected.
pub fn Plan.route_to(self, geyser: Geyser) -> List<Square> {
  claim result.is_empty() == not @is_connected(geyser)
  claim every slot: Slot {
    if @leads_to(slot, geyser) { result == @routes[slot] }
  }

  slot = @slot_of(geyser) else return []
  @routes[slot]
}

// It doesn't matter which was dug first, and a route that leads nowhere holds no water.
pub fn Plan.has_channels_of(self, other: Plan) -> Bool {
  @route_to(:small) == other.route_to(:small) and @route_to(:big) == other.route_to(:big)
}

pub fn Plan.is_connected(self, geyser: Geyser) -> Bool { @slot_of(geyser) is not none }

// A geyser's channel is the route that ends at its vent, square for square.
pub spec fn Plan.gives(self, geyser: Geyser, channel: [Embers]) -> Bool {
  channel.is_empty() == not (@leads_to(0, geyser) or @leads_to(1, geyser)) and every slot: Slot {
    if @leads_to(slot, geyser) {
      channel == @routes[slot].map(square => @ground.embers(square))
    }
  }
}

// How hot each square of a geyser's channel is. There are none until it's connected.
pub fn Plan.embers_along(self, geyser: Geyser) -> List<Embers> {
  claim @gives(geyser, result)

  slot = @slot_of(geyser) else return []
  @routes[slot].map(square => @ground.embers(square))
}

pub fn Plan.can_dig(self, slot: Slot, square: Square) -> Bool {
  square.touches(@tip(slot))
    and not @is_finished(slot)
    and @ground.is_diggable(square)
    and @slot_at(square) is none
}

// Returns false if the route can't go there.
pub fn Plan.dig(edit self, slot: Slot, square: Square) -> Bool {
  // It refuses only what would break the rules of a plan.
  spec longer = old @routes[slot] + [square]
  claim result == (is_sound(@ground, longer) and not @routes[1 - slot].has(square))
  claim if result { @routes[slot] == longer } else { identical(self, old self) }
  claim @routes[1 - slot] == old @routes[1 - slot] and @ground == old @ground

  if not @can_dig(slot, square) { return false }
  @routes[slot].push(square)
  true
}

// Fills in all of a route but its first `kept` squares.
pub fn Plan.cut_back(edit self, slot: Slot, kept: Size) {
  spec route = old @routes[slot]
  claim @routes[slot] == route[..min(kept, route.size)]
  claim @routes[1 - slot] == old @routes[1 - slot] and @ground == old @ground

  @routes[slot].truncate(kept)
}

// Gives the plan with one route dug afresh. The route has to be one that can be dug.
pub fn Plan.with_route(self, slot: Slot, route: [Square]) -> Plan {
  claim result.routes[slot] == route
  claim result.routes[1 - slot] == @routes[1 - slot] and result.ground == @ground

  var plan = copy self
  plan.cut_back(slot, 0)
  for square in route {
    if not plan.dig(slot, square) { panic("that route can't be dug") }
  }

  plan
}

// A route that ran through the square now stops just short of it, and any other is left alone.
pub fn Plan.set_rock(edit self, square: Square, rock: Rock?) {
  spec before = old self
  claim @ground.spring == before.ground.spring and @ground.vents == before.ground.vents
  claim if @ground.can_hold_rock(square) { @ground.rock_at(square) == rock }
  claim every other: Square {
    other == square or @ground.rock_at(other) == before.ground.rock_at(other)
  }

  claim every slot: Slot {
    route = before.routes[slot]
    @routes[slot] == if @ground.rock_at(square) is none { route } else { up_to(route, square) }
  }

  var ground = copy @ground
  ground.set_rock(square, rock)
  if ground.rock_at(square) is not none {
    if @routes[0].find(square) is some(position) { @cut_back(0, position) }
    if @routes[1].find(square) is some(position) { @cut_back(1, position) }
  }

  @ground = ground
}

spec fn up_to(route: [Square], square: Square) -> [Square] {
  route[..route.find(square) else route.size]
}
