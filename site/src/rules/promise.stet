// The ranger's promise, and whether an order of eruptions keeps it.
import ./geyser { Geyser }

pub const longest_round = 6
pub const rounds_needed = 3

// One round of eruptions, which is to repeat all day.
pub type Round = List<Geyser> where 1 <= it.size <= longest_round

// `out_of_turn` has the position of the first eruption that broke the promise.
pub type Verdict = kept | out_of_turn(position: Size) | too_few

// Visitors can arrive partway through a round, so `start` is the turn that they see first.
spec fn follows(round: Round, start: Int, order: [Geyser], count: Int) -> Bool {
  every i in 0..count { order[i] == round[(start + i) % round.size] }
}

pub fn judge(round: Round, order: [Geyser]) -> Verdict {
  spec is_in_order = any start in 0..round.size { follows(round, start, order, order.size) }
  claim (result == :kept) == (is_in_order and order.size >= 3 * round.size)
  claim (result == :too_few) == (is_in_order and order.size < 3 * round.size)

  // The eruption that's blamed is the first one that no way of counting can excuse.
  claim if result is :out_of_turn(position) {
    position < order.size
      and any start in 0..round.size { follows(round, start, order, position) }
      and every start in 0..round.size { not follows(round, start, order, position + 1) }
  }

  matched = count_in_turn(round, best_start(round, order), order)
  if matched < order.size { return :out_of_turn(matched) }
  if order.size < rounds_needed * round.size { :too_few } else { :kept }
}

// Someone who compares the two rows of beads comes to the same verdict.
pub spec fn explains(verdict: Verdict, seen: [Geyser], due: [Geyser]) -> Bool {
  match verdict {
    :kept => seen == due
    :too_few => seen.size < due.size and seen == due[..seen.size]
    :out_of_turn(position) => position < seen.size <= due.size
      and seen[..position] == due[..position]
      and seen[position] != due[position]
  }
}

// What was promised in place of each eruption, and then any more that it takes to be enough.
pub fn promised(round: Round, order: [Geyser]) -> List<Geyser> {
  claim result.size == max(order.size, 3 * round.size)
  claim any start in 0..round.size { follows(round, start, result, result.size) }
  claim explains(judge(round, order), order, result)

  start = best_start(round, order)
  count = max(order.size, rounds_needed * round.size)
  List.filled_by(count, i => round[(start + i) % round.size])
}

fn best_start(round: Round, order: [Geyser]) -> Size {
  claim result < round.size
  claim every start in 0..round.size {
    count_in_turn(round, start, order) <= count_in_turn(round, result, order)
  }

  var best: Size = 0
  for start in 1..round.size {
    if count_in_turn(round, start, order) > count_in_turn(round, best, order) { best = start }
  }

  best
}

fn count_in_turn(round: Round, start: Size, order: [Geyser]) -> Size {
  claim result <= order.size and follows(round, start, order, result)
  claim result == order.size or order[result] != round[(start + result) % round.size]

  for i, geyser in order {
    if geyser != round[(start + i) % round.size] { return i }
  }

  order.size
}

// Whatever the rule says, nobody is told that a promise was kept if a geyser in it never erupted.
pub proof fn no_promised_geyser_stays_quiet(round: Round, order: [Geyser], turn: Size) {
  require judge(round, order) == :kept and turn < round.size
  claim order.has(round[turn])

  spec start = best_start(round, order)
  prove order[if turn >= start { turn - start } else { turn + round.size - start }] == round[turn]
}
