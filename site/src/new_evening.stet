// The address of an evening that the player hasn't begun, for a link to lead to.
import ./occasions { address }
import ./rules/occasion { Occasion }
import ./rules/party { Party }
import ./saved

pub helper new_evening(party: Party) {
  var seed = fresh_seed()
  pub live alone = address(Occasion { party, seed: @seed, has_rival: false })
  pub live contest = address(Occasion { party, seed: @seed, has_rival: true })

  // A link that's opened in another tab stays on this screen, and needs somewhere new to lead.
  // Both kinds of evening have the same guests, so either uses up the seed.
  task move_past_begun_evenings {
    run while saved.diary.has_met(party, @seed)
    restart on @seed

    @seed = fresh_seed()
  }
}

fn fresh_seed() -> Int { Random.below(1_000_000) }
