import ./floor_plan { FloorPlan, fully_wide }
import ../rules/party { Party }

test "in any swap, wherever the tables are, both faces stay in the room and in sight" {
  plan = FloorPlan {
    party: each(Party.tea, :supper, :wedding),
    wideness: each(0..=20) * fully_wide / 20,
  }

  for one in 0..plan.party.guest_count() {
    for other in 0..one {
      if plan.party.table_of(one) == plan.party.table_of(other) { continue }
      (a, b) = (plan.chair(one), plan.chair(other))
      (there, back) = (Stroll { from: a, to: b }, Stroll { from: b, to: a })
      expect there.at(0.0) == a and there.at(1.0) == b
      for step in 0..=20 {
        (p, q) = (there.at(F64(step) / 20.0), back.at(F64(step) / 20.0))
        expect is_inside(p, plan) and is_inside(q, plan)

        // A face is 46 units wide and 48 tall.
        expect (p.x - q.x).abs() >= 46.0 or (p.y - q.y).abs() >= 48.0
      }
    }
  }
}

fn is_inside(face: Point, plan: FloorPlan) -> Bool {
  23.0 <= face.x <= plan.width() - 23.0 and 24.0 <= face.y <= plan.height() - 24.0
}
