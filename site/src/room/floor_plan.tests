test "every chair is in the garden, and clear of the others" (plan: FloorPlan) {
  for chair in 0..plan.party.guest_count() {
    at = plan.chair(chair)
    expect 50.0 <= at.x <= plan.width() - 50.0 and at.y + 130.0 <= plan.height()
    for other in 0..chair {
      expect (plan.chair(other).x - at.x).abs() >= 96.0 or plan.chair(other).y != at.y
    }
  }
}

test "every couple has its own place on the dance floor" (plan: FloorPlan) {
  (left, right) = plan.dance_floor()
  for couple in 0..plan.party.guest_count() / 2 {
    at = plan.dancer(couple, true)
    expect left < at.x and plan.dancer(couple, false).x < right
    for other in 0..couple { expect (plan.dancer(other, true).x - at.x).abs() > 40.0 }
  }
}
