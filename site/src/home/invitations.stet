// The first screen, with an invitation to each party.
import ../art/figure { Portrait }
import ../how_to_play { HowToPlay }
import ../occasions { address, aunt_at, fresh_seed, title }
import ../rules/party { Party }
import ./banner { Banner }

pub view Home() {
  <title>"The Aunts Remember Everyone"</title>
  <Banner/>
  <main>
    <ul aria-label="Invitations">
      for party in Party.all { <Invitation party={party}/> }
    </ul>
    <h2 class="sr-only">"How to play"</h2>
    <HowToPlay/>
  </main>
}

view Invitation(party: Party) {
  var seed = fresh_seed()

  <li class="at-{party.name}">
    <Portrait person={aunt_at(party)}/>
    <div>
      <h2>{title(party)}</h2>
      <p>"{party.guest_count()} guests, and {aunt_at(party).label}"</p>
    </div>
    <div class="choices">
      <a class="button primary" href={address(party, @seed)}>{welcome(party)}</a>
    </div>
  </li>
}

table welcome(party: Party) -> Str {
  :tea     => "Start with tea"
  :supper  => "Stay for supper"
  :wedding => "Brave the wedding"
}
