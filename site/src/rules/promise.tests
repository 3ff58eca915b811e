import ./geyser { order_of }

fn verdict(round: Str, order: Str) -> Verdict { judge(order_of(round), order_of(order)) }

test "the visitors may arrive at any turn of the round" {
  expect verdict("ssB", each("ssBssBssB", "sBssBssBs", "BssBssBss", "BssBssBssBs")) == :kept
}

test "it takes three whole rounds" { expect verdict("ssB", each("", "B", "ssBssBss")) == :too_few }

test "the right numbers in the wrong order don't count" {
  expect verdict("ssB", "ssssssBBB") == :out_of_turn(2)
  expect verdict("ssBB", "sBsBsBsBsBsB") == :out_of_turn(2)
}

test "one slip at the end of the day breaks the promise" {
  expect verdict("ssB", "ssBssBssBsB") == :out_of_turn(10)
}

test "what was promised is counted from the turn that fits for longest" {
  expect promised(order_of("ssB"), order_of("sBsB")) == order_of("sBssBssBs")
}

test "an order keeps a promise just when it's a long enough piece of the repeated round" (
  round: Round,
  skipped: u8,
  length: u8,
  slip: u8?,
) {
  var order = List.filled_by(length % 30, i => round[(i + skipped) % round.size])
  if slip is some(at) and at < order.size { order[at] = order[at].neighbor() }
  repeated = round.map(geyser => "{geyser.name},").join("").repeat(31)
  is_piece = repeated.contains(order.map(geyser => "{geyser.name},").join(""))
  expect (judge(round, order) == :kept) == (is_piece and order.size >= 3 * round.size)
  expect (promised(round, order)[..order.size] == order) == is_piece
}
