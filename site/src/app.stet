// Chooses the screen from the address, which names a party and the seed that deals its guests.
import widgets/toasts
import ./home/invitations { Home }
import ./occasions { title }
import ./play/garden { Garden }
import ./play/pace { step_due }
import ./play/visiting
import ./review/screen { Review }
import ./rules/evening { Evening }
import ./rules/party { Party }

// No click or key can end a walk. Only the clock does, once its time is up.
claim before visiting.visit.advance(step) { step != :sit_down or step_due returned :sit_down }

// Nor can code that goes around the visit, unless it's restoring an evening from the beginning.
claim before Evening.advance(_, step) {
  step != :sit_down or step_due returned :sit_down or Evening.new returned _
}

view Page(party: Party? = none, seed: Int? = none, edit review: Bool = false) at "/" {
  if party is some(chosen) and seed is some(number) {
    <Visit key="{chosen.name} {number}" party={chosen} seed={number} wants_review={edit @review}/>
  } else {
    <Home/>
  }
  <toasts.ToastList/>
}

view Visit(party: Party, seed: Int, edit wants_review: Bool) {
  live stay = visiting.visit(party, seed)

  <title>"{title(party)} · The Aunts Remember Everyone"</title>
  if @wants_review and @stay.evening.phase == :over {
    <Review evening={@stay.evening} people={@stay.people} seed={seed}/>
  } else {
    <Garden visit={@stay} on.review={@wants_review = true}/>
  }
}
