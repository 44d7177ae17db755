import ../rules/party { Party }

test "every chair is in the garden, and clear of the others" (party: Party, shape: Shape) {
  plan = FloorPlan.suiting(party, shape)
  for chair in 0..plan.party.guest_count() {
    at = plan.chair(chair)
    expect 50.0 <= at.x <= plan.width() - 50.0 and at.y + 130.0 <= plan.height()
    for other in 0..chair {
      expect (plan.chair(other).x - at.x).abs() >= 96.0 or plan.chair(other).y != at.y
    }
  }
}

// Winnie ranks strangers by their chairs' numbers.
test "chairs are numbered left to right, and row by row" (party: Party, shape: Shape) {
  plan = FloorPlan.suiting(party, shape)
  for chair in 1..party.guest_count() {
    (before, at) = (plan.chair(chair - 1), plan.chair(chair))
    expect before.y < at.y or (before.y == at.y and before.x < at.x)
  }
}

test "all the way between the arrangements, each table is in the garden, and no face is on another" {
  plan = FloorPlan {
    party: each(Party.tea, :supper, :wedding),
    wideness: each(0..=150) * fully_wide / 150,
  }

  for table in 0..plan.party.tables {
    (at, half) = (plan.table(table), plan.table_width() / 2.0)
    expect half <= at.x <= plan.width() - half and 292.0 <= at.y and at.y + 156.0 <= plan.height()
  }

  // A face is 46 units wide and 48 tall.
  for chair in 0..plan.party.guest_count() {
    for other in 0..chair {
      (one, two) = (plan.chair(chair), plan.chair(other))
      expect (one.x - two.x).abs() >= 46.0 or (one.y - two.y).abs() >= 48.0
    }
  }
}

test "every couple has its own place on the dance floor" {
  plan = FloorPlan {
    party: each(Party.tea, :supper, :wedding),
    wideness: each(0..=10) * fully_wide / 10,
  }

  (left, right) = plan.dance_floor()
  for couple in 0..plan.party.guest_count() / 2 {
    at = plan.dancer(couple, true)
    expect left < at.x and plan.dancer(couple, false).x < right
    for other in 0..couple { expect (plan.dancer(other, true).x - at.x).abs() > 40.0 }
  }
}
