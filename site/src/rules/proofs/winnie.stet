// Why sorting by the latest chat and then the chair gives Winnie's ranking.
part of winnie

proof fn rank_follows_last_heard(one: Guest, other: Guest, turns: [Turn], chairs: [Chair]) {
  require one < chairs.size, other < chairs.size
  claim if one != other and outranks(one, other, turns, chairs) {
    (last_heard(turns, one), chairs[one]) < (last_heard(turns, other), chairs[other])
  }
}
