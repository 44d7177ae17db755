// One evening at a party, from the first chat until everyone is dancing.
import json { Json }
import random { Rng }
import ./cards { Card }
import ./contest { player_after }
import ./guest_list { GuestList }
import ./occasion { Occasion }
import ./party { Chair, Guest, Party }
import ./turns { Chat, Player, Turn, is_paired }
import ./winnie { choose, is_her_pick }

part proofs/evening

// Two guests who are on their way to each other's chairs.
pub data Swap { one: Guest, other: Guest }

pub type Phase = mingling | chatting(Chat) | introduced(Turn) | swapping(Swap) | over

// `move_on` ends an introduction, and `sit_down` ends a swap.
pub type Step = chat(guest: Guest) | move_on | sit_down
pub Step is Json

// The cards are private, so other files learn of one only from a chat, in `phase` or in `turns`.
pub type Evening {
  pub readonly occasion: Occasion,
  pub readonly phase: Phase,
  pub readonly turns: List<Turn>,
  pub readonly chairs: List<Chair>,
  pub readonly seatings: List<List<Chair>>,
  guests: GuestList,
  rng: Rng,
}
  // `chairs` has each guest's chair, and `seatings` has the chairs as they were on each turn.
  claim @guests.cards.size == @occasion.party.guest_count()
  claim is_seating(@chairs, @guests.cards.size)
  claim @seatings.size == @turns.size
  claim every seating in @seatings { is_seating(seating, @guests.cards.size) }
  // Every chat has the guest's true card, the chair that they had then, and its turn's number.
  claim every at, turn in @turns {
    is_true(turn.first, @guests.cards, @seatings[at], at + 1)
      and is_true(turn.second, @guests.cards, @seatings[at], at + 1)
  }
  // Nobody is introduced to themselves, or to anyone once they're dancing.
  claim every at, turn in @turns {
    turn.first.guest != turn.second.guest
      and not is_paired(@turns[..at], turn.first.guest)
      and not is_paired(@turns[..at], turn.second.guest)
  }
  // Each turn is put down to the player whose turn it was.
  claim every at, turn in @turns { turn.by == player_after(@turns[..at], @occasion.has_rival) }
  // Each of Winnie's picks follows from the seating and the chats that were shown before it.
  claim every at, turn in @turns {
    if turn.by == :winnie {
      is_her_pick(turn.first.guest, @occasion.party, @turns[..at], @seatings[at], none)
        and is_her_pick(turn.second.guest, @occasion.party, @turns[..at], @seatings[at], turn.first)
    }
  }
  claim if @phase is :chatting(chat) and player_after(@turns, @occasion.has_rival) == :winnie {
    is_her_pick(chat.guest, @occasion.party, @turns, @chairs, none)
  }
  // What's on show agrees with the record.
  claim if @phase is :chatting(chat) {
    is_true(chat, @guests.cards, @chairs, @turns.size + 1) and not is_paired(@turns, chat.guest)
  }
  claim if @phase is :introduced(turn) { @turns.last() == turn and @seatings.last() == @chairs }
  // A swap is between two tables, and takes nobody from the dance floor.
  claim if @phase is :swapping(swap) {
    crosses_tables(swap, @occasion.party, @chairs)
      and not is_paired(@turns, swap.one)
      and not is_paired(@turns, swap.other)
  }
  // The evening is over when the last couple has gone to dance, and no sooner.
  claim if @phase is not :introduced(_) {
    (@phase == :over) == every guest in 0..@chairs.size { is_paired(@turns, guest) }
  }

// Each guest has one of the party's chairs, and no two share one.
spec fn is_seating(chairs: [Chair], guest_count: Int) -> Bool {
  chairs.size == guest_count and every later in 0..chairs.size {
    chairs[later] < guest_count and every earlier in 0..later { chairs[earlier] != chairs[later] }
  }
}

spec fn is_true(chat: Chat, cards: [Card], chairs: [Chair], turn: Int) -> Bool {
  cards.get(chat.guest) == chat.card and chairs.get(chat.guest) == chat.chair and chat.turn == turn
}

spec fn crosses_tables(swap: Swap, party: Party, chairs: [Chair]) -> Bool {
  swap.one < chairs.size
    and swap.other < chairs.size
    and party.table_of(chairs[swap.one]) != party.table_of(chairs[swap.other])
}

// The same party and seed always give the same guests, with or without Winnie.
pub fn Evening.new(occasion: Occasion) -> Evening {
  claim result.occasion == occasion
  claim result.phase == :mingling and result.turns.is_empty()

  var rng = random.new(occasion.seed)
  guests = GuestList.deal(occasion.party, edit rng)
  chairs = List<Chair>.filled_by(guests.cards.size, guest => guest)
  Evening { occasion, phase: :mingling, turns: [], chairs, seatings: [], guests, rng }
}

pub fn Evening.after(occasion: Occasion, steps: [Step]) -> Evening {
  var evening = Evening(occasion)
  for step in steps { _ = evening.advance(step) }
  evening
}

pub fn Evening.is_single(self, guest: Guest) -> Bool {
  claim result == (guest < @occasion.party.guest_count() and not is_paired(@turns, guest))

  guest < @chairs.size and not is_paired(@turns, guest)
}

// Who makes the next pick.
pub fn Evening.picker(self) -> Player { player_after(@turns, @occasion.has_rival) }

// The guest whom Winnie is about to pick, or none if this isn't her moment.
pub fn Evening.winnies_pick(self) -> Guest? {
  // She's never at a loss, so a contest can't get stuck on her turn.
  claim (result is not none) == (@picker() == :winnie and @phase is :mingling | :chatting(_))
  claim if result is some(guest) {
    @is_single(guest) and if @phase is :chatting(first) { first.guest != guest }
  }

  if @picker() != :winnie { return none }
  match @phase {
    :mingling => choose(@occasion.party, @turns, @chairs, none)
    :chatting(first) => {
      // There's always a second guest to pick, since the first one's partner is single too.
      prove not is_paired(@turns, @guests.partner_of(first.guest))
      choose(@occasion.party, @turns, @chairs, first)
    }
    else => none
  }
}

// From the first chat until everyone is dancing, the player has places to remember.
pub fn Evening.is_in_play(self) -> Bool {
  @phase != :over and (@phase != :mingling or not @turns.is_empty())
}

// Takes the step and returns true, or returns false if this isn't the moment for it.
pub fn Evening.advance(edit self, step: Step) -> Bool {
  claim result == (old self).allows(step)
  claim if not result { identical(self, old self) }

  // Nobody's offer or wish ever changes, nor the party, and Winnie doesn't come or go.
  claim @guests.cards == old @guests.cards and @occasion == old @occasion

  // Guests change places only at the end of a swap that was announced, and then just those two do.
  claim if old @phase is :swapping(swap) and step == :sit_down {
    every guest in 0..@chairs.size { @chairs[guest] == (old @chairs)[swap.counterpart(guest)] }
  } else {
    @chairs == old @chairs
  }

  // A guest who is dancing stays so, and their chair isn't given away.
  claim every guest in 0..@chairs.size {
    if is_paired(old @turns, guest) {
      is_paired(@turns, guest) and @chairs[guest] == (old @chairs)[guest]
    }
  }

  // The record grows by the two chats that are being shown and the seating, and by nothing else.
  claim if result and @phase is :introduced(turn) {
    @turns == old @turns + [turn]
      and @seatings == old @seatings + [old @chairs]
      and old @phase == :chatting(turn.first)
      and step == :chat(turn.second.guest)
  } else {
    @turns == old @turns and @seatings == old @seatings
  }

  // A step that's taken leads to the phase that the player would expect.
  claim if result {
    match step {
      :chat(guest) if old @phase == :mingling => @phase is :chatting(chat) and chat.guest == guest
      :chat(_) => @phase is :introduced(_)
      :move_on if @is_swap_due() => @phase is :swapping(_)
      :move_on => @phase is :mingling | :over
      :sit_down => @phase == :mingling
    }
  }

  if step is :chat(guest) and @picker() == :winnie and @winnies_pick() != guest { return false }
  match (@phase, step) {
    (:mingling, :chat(guest)) if @is_single(guest) => @phase = :chatting(@hear(guest))
    (:chatting(first), :chat(guest)) if @is_single(guest) and guest != first.guest => {
      turn = Turn { by: @picker(), first, second: @hear(guest) }
      @turns.push(turn)
      @seatings.push(@chairs)
      @phase = :introduced(turn)
    }
    (:introduced(_), :move_on) => @move_on()
    (:swapping(swap), :sit_down) => {
      @chairs.swap(swap.one, swap.other)
      @phase = :mingling
    }
    else => return false
  }

  true
}

// In particular, there's no chatting during a swap, so nothing draws the eye away from it.
pub spec fn Evening.allows(self, step: Step) -> Bool {
  match step {
    :chat(guest) => @is_single(guest)
      and (@phase == :mingling or (@phase is :chatting(first) and first.guest != guest))
      and (@picker() == :you or @winnies_pick() == guest)
    :move_on => @phase is :introduced(_)
    :sit_down => @phase is :swapping(_)
  }
}

// Two guests change tables every few turns, if more than one couple is left and they aren't all at
// one table.
spec fn Evening.is_swap_due(self) -> Bool {
  singles = @not_dancing()
  @turns.size % @occasion.party.turns_per_swap == 0 and singles.size > 2 and any one in singles {
    any other in singles {
      @occasion.party.table_of(@chairs[one]) != @occasion.party.table_of(@chairs[other])
    }
  }
}

spec fn Evening.not_dancing(self) -> [Int] {
  range_list(0, @chairs.size).filter(guest => not is_paired(@turns, guest))
}

// The guest whose chair `guest` will have once the swap is over.
pub fn Swap.counterpart(self, guest: Guest) -> Guest {
  if guest == @one { @other } else if guest == @other { @one } else { guest }
}

fn Evening.hear(self, guest: Guest) -> Chat {
  Chat { guest, card: @guests.cards[guest], chair: @chairs[guest], turn: @turns.size + 1 }
}

fn Evening.move_on(edit self) {
  claim (@phase == :over) == (every guest in 0..@chairs.size { is_paired(@turns, guest) })
  claim if (old self).is_swap_due() { @phase is :swapping(_) } else { @phase is :mingling | :over }

  singles = @singles()
  if singles.is_empty() {
    @phase = :over
    return
  }

  // With one couple left there's nothing to lose track of, so they stay where they are.
  may_swap = @turns.size % @occasion.party.turns_per_swap == 0 and singles.size > 2
  @phase = if may_swap and @pick_swap(singles) is some(swap) { :swapping(swap) } else { :mingling }
}

fn Evening.singles(self) -> List<Guest> {
  claim result == @not_dancing()

  List<Guest>.filled_by(@chairs.size, guest => guest).filter(guest => @is_single(guest))
}

// Returns none if all the singles share a table.
fn Evening.pick_swap(edit self, singles: [Guest]) -> Swap? {
  claim (result is not none) == any one in singles {
    any other in singles {
      @occasion.party.table_of(@chairs[one]) != @occasion.party.table_of(@chairs[other])
    }
  }

  one = try any_of(singles, edit @rng)
  table = @occasion.party.table_of(@chairs[one])
  elsewhere = singles.filter(guest => @occasion.party.table_of(@chairs[guest]) != table)
  Swap { one, other: try any_of(elsewhere, edit @rng) }
}

// A saved evening has to make the same swaps under a later release of Stet, which promises that of
// `below` and not of `choice`.
fn any_of(guests: [Guest], edit rng: Rng) -> Guest? {
  if guests.is_empty() { none } else { guests[rng.below(guests.size)] }
}
