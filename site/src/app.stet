import ./play/garden { Garden }
import ./play/visiting
import ./rules/party { Party }

view Page(party: Party = :tea, seed: Int = 1) at "/" {
  <Visit key="{party.name} {seed}" party={party} seed={seed}/>
}

view Visit(party: Party, seed: Int) {
  live stay = visiting.visit(party, seed)

  <Garden visit={@stay}/>
}
