// The water in one geyser's channel, and its heat. Water is counted in whole barrels, and heat in
// what it takes to warm one barrel by one degree.

pub const barrels_per_square = 10
pub const spring_degrees = 20
pub const boiling_degrees = 100

pub const heat_to_boil_a_barrel = boiling_degrees - spring_degrees
pub const heat_per_ember = 20

// How hot a square of ground is.
pub type Embers = Int where 0 <= it <= 3

// The squares are in order from the spring to the vent. A geyser that isn't connected has none.
pub type Channel {
  pub readonly squares: List<Embers>,
  pub readonly water: Int = 0,
  pub readonly heat: Int = 0,
}
  claim 0 <= @water <= @squares.size * barrels_per_square
  claim 0 <= @heat <= @water * heat_to_boil_a_barrel

pub fn Channel.new(take squares: List<Embers>) -> Channel { Channel { squares } }

pub fn Channel.capacity(self) -> Int { @squares.size * barrels_per_square }

pub fn Channel.room(self) -> Int {
  claim result == 10 * @squares.size - @water

  @capacity() - @water
}

pub fn Channel.degrees(self) -> Int {
  claim spring_degrees <= result <= boiling_degrees
  claim if @water == 0 { result == 20 } else { result == 20 + @heat / @water }

  if @water == 0 { spring_degrees } else { spring_degrees + @heat / @water }
}

pub fn Channel.is_ready(self) -> Bool {
  claim result == (@water == @squares.size * 10 and @degrees() == 100)

  @water > 0 and @room() == 0 and @heat == @water * heat_to_boil_a_barrel
}

// One minute passes, in which some cold water comes in. The channel fills from the spring's end,
// and only its flooded squares heat it.
pub fn Channel.soak(edit self, barrels: Int) {
  proved require 0 <= barrels <= @room()
  claim @water == old @water + barrels and @squares == old @squares
  claim @heat
    == min(old @heat + 20 * @squares[..@water / 10].sum(embers => Int(embers)), 80 * @water)

  @water += barrels
  flooded = @squares[..@water / barrels_per_square]
  gained = flooded.sum(embers => Int(embers)) * heat_per_ember
  @heat = min(@heat + gained, @water * heat_to_boil_a_barrel)
}

pub fn Channel.empty(edit self) {
  @water = 0
  @heat = 0
}
