// The three parties, from the easiest to the hardest.
import json { Json }

// A party has fewer things than couples, or as many, so that the same pictures keep coming up.
// Two guests change tables after every `turns_per_swap` turns.
pub table Party | tables: Size | chairs_per_table: Size | things: Size | turns_per_swap: Size {
  tea           | 2            | 4                      | 4            | 4
  supper        | 4            | 3                      | 5            | 4
  wedding       | 6            | 3                      | 7            | 3
}

pub Party is Json

// Guests are numbered from 0, and so are chairs, one table after another.
pub type Guest = Size
pub type Chair = Size

pub fn Party.guest_count(self) -> Size {
  claim result == match self {
    :tea => 8
    :supper => 12
    :wedding => 18
  }

  @tables * @chairs_per_table
}

pub fn Party.table_of(self, chair: Chair) -> Size {
  claim result * @chairs_per_table <= chair < (result + 1) * @chairs_per_table

  chair / @chairs_per_table
}
