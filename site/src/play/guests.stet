// The guests during play: where each one is, how they feel, and what they're saying.
import ../art/figure { Mood }
import ../room/bubble { Bubble }
import ../room/floor_plan { FloorPlan }
import ../room/room { GuestFigure, Pose, Spot }
import ../room/stroll { Stroll }
import ../rules/cards { Card }
import ../rules/evening { Evening, Phase }
import ../rules/party { Guest }
import ./visiting { visit }

pub view Guests(visit: visit) {
  // They're listed by chair, so that the Tab key goes along the tables.
  live by_chair = List<Guest>
    .filled_by(visit.people.size, guest => guest)
    .sorted_by(guest => visit.evening.chairs[guest])

  if visit.evening.phase is :swapping(swap) {
    <svg class="trails" viewBox="0 0 {visit.plan.width()} {visit.plan.height()}" aria-hidden="true">
      <rect x="-3000" y="-2000" width="7000" height="5000"/>
      for guest in [swap.one, swap.other] {
        <path d={stroll_of(guest, visit.evening, visit.plan)?.svg_path()}/>
      }
    </svg>
  }
  for guest in @by_chair key guest { <GuestButton visit={visit} guest={guest}/> }
}

view GuestButton(visit: visit, guest: Guest) {
  live person = visit.people[guest]
  live chair = visit.evening.chairs[guest]
  live speech = speech_of(guest, visit.evening.phase)

  // A new couple stays seated for as long as their bubbles show.
  live dancing_at = if @speech is not none {
    none
  } else {
    visit.plan.dancing_at(visit.evening.turns, guest)
  }

  live walking_at = stroll_of(guest, visit.evening, visit.plan)?.at(visit.walked)
  live pose: Pose = if @dancing_at is not none {
    :dancing
  } else if @walking_at is not none {
    :walking
  } else {
    :seated
  }

  live is_dancing = @pose == :dancing

  <Spot
    at={@dancing_at else @walking_at else visit.plan.chair(@chair)}
    class="attendee is-{@pose.name}"
    style.--chair-x={visit.plan.chair(@chair).x}
    style.--chair-y={visit.plan.chair(@chair).y}
    data-guest={@person.label}
  >
    <button
      class="plain pick"
      aria-label={@person.label}
      aria-description={
        if @is_dancing { "Dancing" } else { "At table {visit.plan.party.table_of(@chair) + 1}" }
      }
      aria-disabled={@is_dancing}
      tabindex={if @is_dancing { -1 } else { 0 }}
      on.click={visit.pick(guest)}
    ></button>
    if @speech is not none or @pose == :walking { <div class="spotlight"></div> }
    <GuestFigure
      person={@person}
      pose={@pose}
      mood={if @is_dancing { Mood.delighted } else { mood_of(@speech) }}
    />
    if @speech is some(speech) { <Bubble card={speech.card} reply={speech.reply}/> }
  </Spot>
}

fn stroll_of(guest: Guest, evening: Evening, plan: FloorPlan) -> Stroll? {
  :swapping(swap) = evening.phase else return none
  other = swap.counterpart(guest)
  if other == guest { return none }
  Stroll { from: plan.chair(evening.chairs[guest]), to: plan.chair(evening.chairs[other]) }
}

// What a guest is saying, and what the guest they've been introduced to says back.
data Speech { card: Card, reply: Card? = none }

fn speech_of(guest: Guest, phase: Phase) -> Speech? {
  match phase {
    :chatting(chat) if chat.guest == guest => Speech { card: chat.card }
    :introduced(turn) if turn.first.guest == guest => Speech {
      card: turn.first.card,
      reply: turn.second.card,
    }
    :introduced(turn) if turn.second.guest == guest => Speech {
      card: turn.second.card,
      reply: turn.first.card,
    }
    else => none
  }
}

fn mood_of(speech: Speech?) -> Mood {
  said = speech else return :calm
  reply = said.reply else return :talking
  if reply.offer == said.card.wish { :delighted } else { :sheepish }
}
