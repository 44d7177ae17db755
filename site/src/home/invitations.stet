// The first screen, with an invitation to each party.
import ../art/figure { Portrait }
import ../how_to_play { HowToPlay }
import ../new_evening { new_evening }
import ../occasions { address, aunt_at, title }
import ../rules/diary { Score }
import ../rules/party { Party }
import ../saved
import ../wording { lapses }
import ./banner { Banner }
import ./evenings { Evenings }

pub view Home() {
  <title>"The Aunts Remember Everyone"</title>
  <Banner/>
  <main>
    <ul aria-label="Invitations">
      for party in Party.all { <Invitation party={party}/> }
    </ul>
    <Evenings/>
    <h2 class="sr-only">"How to play"</h2>
    <HowToPlay/>
  </main>
}

view Invitation(party: Party) {
  live fresh = new_evening(party)

  <li class="at-{party.name}">
    <Portrait person={aunt_at(party)}/>
    <div>
      <h2>{title(party)}</h2>
      <p>"{party.guest_count()} guests, and {aunt_at(party).label}"</p>
      if saved.diary.best(party) is some(score) { <p class="best">{describe(score)}</p> }
    </div>
    <div class="choices">
      if saved.diary.unfinished(party) is some(begun) {
        <a class="button primary" href={address(begun)} aria-label="Carry on at {title(party)}">
          "Carry on"
        </a>
        <a class="button" href={@fresh.alone} aria-label="Start over at {title(party)}">
          "Start over"
        </a>
      } else {
        <a class="button primary" href={@fresh.alone}>{welcome(party)}</a>
      }
    </div>
    <a
      class="button challenge"
      href={@fresh.contest}
      aria-label="Take on Cousin Winnie at {title(party)}"
    >
      <Portrait person={:winnie}/>"Take on Cousin Winnie"
    </a>
  </li>
}

table welcome(party: Party) -> Str {
  :tea     => "Start with tea"
  :supper  => "Stay for supper"
  :wedding => "Brave the wedding"
}

fn describe(score: Score) -> Text {
  "Best: forgot {lapses(score.forgotten)} in {score.turns} turns"
}
