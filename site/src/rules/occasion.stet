// Which evening is meant. A contest is a separate evening from the same seed played alone.
import ./party { Party }

pub data Occasion { party: Party, seed: Int, has_rival: Bool }
