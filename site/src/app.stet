import ./play/garden { Garden }
import ./play/visiting
import ./review/screen { Review }
import ./rules/party { Party }

view Page(party: Party = :tea, seed: Int = 1) at "/" {
  <Visit key="{party.name} {seed}" party={party} seed={seed}/>
}

view Visit(party: Party, seed: Int) {
  var is_reviewing = false
  live stay = visiting.visit(party, seed)

  if @is_reviewing {
    <Review evening={@stay.evening} people={@stay.people}/>
  } else {
    <Garden visit={@stay} on.review={@is_reviewing = true}/>
  }
}
