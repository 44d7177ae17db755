// What the browser keeps between visits: the latest evenings, and the best result at each party.
import format { Flat }
import json { Json }
import ./evening { Step }
import ./occasion { Occasion }
import ./party { Party }

const evenings_kept = 12

// An evening is kept as the steps that were taken. Taking them again restores it, and the rules
// refuse any that a damaged copy shouldn't have. The occasion is flat, so that its fields are
// stored beside the steps.
pub data Entry { occasion: Flat<Occasion>, steps: List<Step>, score: Score? }

// A score belongs to a finished evening.
pub data Score { forgotten: Int, turns: Int }

data Best { party: Party, score: Score }

// The entry with the latest step comes first.
pub type Diary { pub readonly entries: List<Entry> = [], bests: List<Best> = [] }
pub Diary is Json

pub fn Diary.new() -> Diary { Diary {} }

pub fn Diary.write(edit self, take entry: Entry) {
  spec written = old entry.occasion.value

  // No step that was saved is ever taken back or changed, whichever tab is writing.
  claim @steps(written).starts_with((old self).steps(written))

  // An evening is saved just when it carries on from the steps that are there.
  spec is_behind = not (old entry).steps.starts_with((old self).steps(written))
  claim if is_behind { identical(self, old self) } else { @steps(written) == entry.steps }

  // It's the oldest evening that makes way, and only for a thirteenth.
  spec others = old @entries.filter(other => other.occasion != entry.occasion)
  claim is_behind or @entries == [entry] + others[..min(others.size, 11)]

  // A best score gives way only to a better one at the same party, and never to a contest's.
  claim is_behind
    or written.has_rival
    or @best(written.party) == better((old self).best(written.party), entry.score)
  claim if written.has_rival { @bests == old @bests }
  claim every other: Party {
    other == written.party or @best(other) == (old self).best(other)
  }

  occasion = entry.occasion.value
  party = occasion.party
  if not entry.steps.starts_with(@steps(occasion)) { return }
  if not occasion.has_rival and entry.score is some(score) and @is_beaten_by(party, score) {
    @bests.retain(best => best.party != party)
    @bests.push(Best { party, score })
  }

  @entries.retain(other => other.occasion != entry.occasion)
  @entries.insert(0, entry)
  @entries.truncate(evenings_kept)
}

spec fn better(best: Score?, score: Score?) -> Score? {
  (some(was), some(now)) = (best, score) else return best else score
  if now.forgotten != was.forgotten {
    return if now.forgotten < was.forgotten { now } else { was }
  }

  if now.turns < was.turns { now } else { was }
}

// Less forgetting comes first, since the number of turns is partly luck.
fn Diary.is_beaten_by(self, party: Party, score: Score) -> Bool {
  best = @best(party) else return true
  (score.forgotten, score.turns) < (best.forgotten, best.turns)
}

pub fn Diary.best(self, party: Party) -> Score? {
  @bests.first_where(best => best.party == party)?.score
}

pub fn Diary.steps(self, occasion: Occasion) -> List<Step> {
  entry = @entries.first_where(entry => entry.occasion.value == occasion) else return []
  entry.steps
}

// Whether an evening with these guests is kept, with or without Winnie.
pub fn Diary.has_met(self, party: Party, seed: Int) -> Bool {
  @entries.any(entry => entry.occasion.value.party == party and entry.occasion.value.seed == seed)
}

// The latest evening at this party, of either kind, if the player left before the end.
pub fn Diary.unfinished(self, party: Party) -> Occasion? {
  latest = try @entries.first_where(entry => entry.occasion.value.party == party)
  if latest.score is none { latest.occasion.value } else { none }
}
