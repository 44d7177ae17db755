// The address of an evening that the player hasn't begun, for a link to lead to.
import ./occasions
import ./rules/party { Party }
import ./saved

pub helper new_evening(party: Party) {
  var seed = fresh_seed()
  pub live address = occasions.address(party, @seed)

  // A link that's opened in another tab stays on this screen, and needs somewhere new to lead.
  task move_past_begun_evenings {
    run while not saved.diary.steps(party, @seed).is_empty()
    restart on @seed

    @seed = fresh_seed()
  }
}

fn fresh_seed() -> Int { Random.below(1_000_000) }
