// Which evening is meant. A contest is a separate evening from the same seed played alone.
import ./party { Party }

// A diary from before the contest has no `has_rival`.
pub data Occasion { party: Party, seed: Int, has_rival: Bool = false }
