fn through(ys: [F64]) -> Travel {
  var travel = Travel(ys[0])
  for y in ys[1..] { travel.reach(y) }
  travel
}

fn is_carried_off(ys: [F64]) -> Bool { through(ys).is_more_than_a_slip() }

test is_carried_off {
  [300.0]               => false
  [300.0, 312.0, 288.0] => false
  [300.0, 313.0]        => true
  [300.0, 287.0, 300.0] => true
}

// The outline reaches from 100 to 700.
fn may_scroll(ys: [F64]) -> Bool { through(ys).is_toward_edge(ys[ys.size - 1], 100.0, 700.0) }

test may_scroll {
  [660.0, 680.0]        => false
  [660.0, 681.0]        => true
  [660.0, 400.0, 660.0] => true
  [140.0, 120.0]        => false
  [140.0, 119.0]        => true
  [140.0, 160.0]        => false
}
