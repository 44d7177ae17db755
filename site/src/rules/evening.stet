// One evening at a party, from the first chat until everyone is dancing.
import json { Json }
import random { Rng }
import ./cards { Card }
import ./guest_list { GuestList }
import ./party { Chair, Guest, Party }
import ./turns { Chat, Turn, is_paired }

// Two guests who are on their way to each other's chairs.
pub data Swap { one: Guest, other: Guest }

pub type Phase = mingling | chatting(Chat) | introduced(Turn) | swapping(Swap) | over

// `move_on` ends an introduction, and `sit_down` ends a swap.
pub type Step = chat(guest: Guest) | move_on | sit_down
pub Step is Json

// The cards are private, so other files learn of one only from a chat, in `phase` or in `turns`.
pub type Evening {
  pub readonly party: Party,
  pub readonly phase: Phase,
  pub readonly turns: List<Turn>,
  pub readonly chairs: List<Chair>,
  pub readonly seatings: List<List<Chair>>,
  guests: GuestList,
  rng: Rng,
}
  // `chairs` has each guest's chair, and no two share one.
  claim @chairs.size == @guests.cards.size
  claim every later in 0..@chairs.size {
    every earlier in 0..later { @chairs[earlier] != @chairs[later] }
  }
  // `seatings` has the chairs as they were on each turn.
  claim @seatings.size == @turns.size
  // Every chat shows the guest's true card, and nobody is introduced to themselves.
  claim every turn in @turns {
    is_true(turn.first, @guests.cards)
      and is_true(turn.second, @guests.cards)
      and turn.first.guest != turn.second.guest
  }
  claim if @phase is :chatting(chat) { is_true(chat, @guests.cards) }
  // A swap is between two tables.
  claim if @phase is :swapping(swap) { crosses_tables(swap, @party, @chairs) }

spec fn is_true(chat: Chat, cards: [Card]) -> Bool { cards.get(chat.guest) == chat.card }

spec fn crosses_tables(swap: Swap, party: Party, chairs: [Chair]) -> Bool {
  swap.one < chairs.size
    and swap.other < chairs.size
    and party.table_of(chairs[swap.one]) != party.table_of(chairs[swap.other])
}

// The same party and seed always give the same evening.
pub fn Evening.new(party: Party, seed: Int) -> Evening {
  var rng = random.new(seed)
  guests = GuestList.deal(party, edit rng)
  chairs = List<Chair>.filled_by(guests.cards.size, guest => guest)
  Evening { party, phase: :mingling, turns: [], chairs, seatings: [], guests, rng }
}

pub fn Evening.after(party: Party, seed: Int, steps: [Step]) -> Evening {
  var evening = Evening(party, seed)
  for step in steps { _ = evening.advance(step) }
  evening
}

pub fn Evening.is_single(self, guest: Guest) -> Bool {
  guest < @chairs.size and not is_paired(@turns, guest)
}

// Takes the step and returns true, or returns false if this isn't the moment for it.
pub fn Evening.advance(edit self, step: Step) -> Bool {
  claim result == (old self).allows(step)
  claim if not result { identical(self, old self) }

  // Nobody's offer or wish ever changes.
  claim @guests.cards == old @guests.cards

  // Guests change places only at the end of a swap that was announced, and then just those two do.
  claim if old @phase is :swapping(swap) and step == :sit_down {
    every guest in 0..@chairs.size { @chairs[guest] == (old @chairs)[swap.counterpart(guest)] }
  } else {
    @chairs == old @chairs
  }

  // The record grows by the two chats that are being shown, and by nothing else.
  claim if result and @phase is :introduced(turn) {
    @turns == old @turns + [turn]
      and old @phase == :chatting(turn.first)
      and step == :chat(turn.second.guest)
  } else {
    @turns == old @turns
  }

  match (@phase, step) {
    (:mingling, :chat(guest)) if @is_single(guest) => @phase = :chatting(@hear(guest))
    (:chatting(first), :chat(guest)) if @is_single(guest) and guest != first.guest => {
      turn = Turn { first, second: @hear(guest) }
      @turns.push(turn)
      @seatings.push(@chairs)
      @phase = :introduced(turn)
    }
    (:introduced(_), :move_on) => @move_on()
    (:swapping(swap), :sit_down) => {
      @chairs.swap(swap.one, swap.other)
      @phase = :mingling
    }
    else => return false
  }

  true
}

// In particular, there's no chatting during a swap, so nothing draws the eye away from it.
spec fn Evening.allows(self, step: Step) -> Bool {
  match step {
    :chat(guest) => @is_single(guest)
      and (@phase == :mingling or (@phase is :chatting(first) and first.guest != guest))
    :move_on => @phase is :introduced(_)
    :sit_down => @phase is :swapping(_)
  }
}

// The guest whose chair `guest` will have once the swap is over.
pub fn Swap.counterpart(self, guest: Guest) -> Guest {
  if guest == @one { @other } else if guest == @other { @one } else { guest }
}

fn Evening.hear(self, guest: Guest) -> Chat {
  Chat { guest, card: @guests.cards[guest], chair: @chairs[guest], turn: @turns.size + 1 }
}

fn Evening.move_on(edit self) {
  claim (@phase == :over) == (every guest in 0..@chairs.size { is_paired(@turns, guest) })

  singles = @singles()
  if singles.is_empty() {
    @phase = :over
    return
  }

  // With one couple left there's nothing to lose track of, so they stay where they are.
  is_swap_due = @turns.size % @party.turns_per_swap == 0 and singles.size > 2
  @phase = if is_swap_due and @pick_swap(singles) is some(swap) {
    :swapping(swap)
  } else {
    :mingling
  }
}

fn Evening.singles(self) -> List<Guest> {
  List<Guest>.filled_by(@chairs.size, guest => guest).filter(guest => @is_single(guest))
}

// Returns none if all the singles share a table.
fn Evening.pick_swap(edit self, singles: [Guest]) -> Swap? {
  one = try @rng.choice(singles)
  table = @party.table_of(@chairs[one])
  elsewhere = singles.filter(guest => @party.table_of(@chairs[guest]) != table)
  Swap { one, other: try @rng.choice(elsewhere) }
}
