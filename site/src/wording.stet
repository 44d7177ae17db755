// Turns of phrase that several screens share.

pub fn how_often(times: Int) -> Text {
  match times {
    1 => "once"
    2 => "twice"
    else => "{times} times"
  }
}

// What follows "forgot".
pub fn lapses(times: Int) -> Text {
  if times == 0 { "nothing" } else { how_often(times) }
}
