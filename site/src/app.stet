// Chooses the screen from the address, which names a party and the seed that deals its guests.
import widgets/toasts
import ./home/invitations { Home }
import ./occasions { title }
import ./play/clock { step_due }
import ./play/garden { Garden }
import ./play/visiting
import ./review/screen { Review }
import ./rules/evening { Evening }
import ./rules/occasion { Occasion }
import ./rules/party { Party }

// No click or key can end a walk. Only the clock does, once its time is up.
claim before visiting.visit.advance(step) { step != :sit_down or step_due returned :sit_down }

// Nor can code that goes around the visit, unless it's restoring an evening from the beginning.
claim before Evening.advance(_, step) {
  step != :sit_down or step_due returned :sit_down or Evening.new returned _
}

// Nor can a click or a key make one of Winnie's picks. Only the clock does, even in a skip.
claim before Evening.advance(evening, step) {
  step is not :chat(_)
    or evening.picker() == :you
    or step_due returned step
    or Evening.new returned _
}

view Page(
  party: Party? = none,
  seed: Int? = none,
  rival: Bool = false,
  edit review: Bool = false,
) at "/" {
  if party is some(chosen) and seed is some(number) {
    occasion = Occasion { party: chosen, seed: number, has_rival: rival }
    <Visit key={occasion} occasion={occasion} wants_review={edit @review}/>
  } else {
    <Home/>
  }
  <toasts.ToastList/>
}

view Visit(occasion: Occasion, edit wants_review: Bool) {
  live stay = visiting.visit(occasion)

  // An address can only ask for the review of an evening that's over. If it went on asking, the
  // review would take the garden's place at the last dance.
  task forget_early_request {
    run while @wants_review and @stay.evening.phase != :over

    @wants_review = false
  }

  <title>"{title(occasion.party)} · The Aunts Remember Everyone"</title>
  if @wants_review and @stay.evening.phase == :over {
    <Review evening={@stay.evening} people={@stay.people}/>
  } else {
    <Garden visit={@stay} on.review={@wants_review = true}/>
  }
}
