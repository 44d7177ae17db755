// The screen on which the game is played. It fills the window and never scrolls.
import icons { Icon }
import widgets/shortcuts
import ../art/figure { Mood }
import ../art/people { Person }
import ../occasions { aunt_at, title }
import ../room/knitting { KnittingAunt }
import ../room/rival { Winnie }
import ../room/room { Room }
import ../rules/contest { count_couples }
import ../rules/evening { Evening }
import ../rules/party { Guest }
import ../rules/turns { Player }
import ../saved
import ../wording { announce }
import ./captions { caption }
import ./guests { Guests }
import ./help { Help }
import ./visiting { visit }

pub view Garden(visit: visit, on.review) {
  var keyboard = shortcuts.Listener()
  live party = visit.evening.occasion.party
  live commands = chat_commands(visit.people) + [skip_command]

  <main
    class="garden at-{@party.name}"
    on.keydown={
      if event.repeat { return }
      match @keyboard.press(event, @commands) {
        some(:chat(guest)) => visit.pick(guest)
        some(:skip) => visit.skip()
        none => {}
      }
    }
  >
    <TopBar evening={visit.evening} whose_turn={visit.whose_turn} on.help={visit.set_paused(true)}/>
    <Room plan={visit.plan}>
      if visit.evening.occasion.has_rival { <Winnie mood={winnies_mood(visit.evening)}/> }
      <KnittingAunt aunt={aunt_at(@party)} rows={visit.evening.turns.size}/>
      <Guests visit={visit}/>
    </Room>
    <CaptionBar visit={visit} on.review={on.review()}/>
    if visit.is_paused {
      <Help has_rival={visit.evening.occasion.has_rival} on.close={visit.set_paused(false)}/>
    }
  </main>
}

type Action = chat(Guest) | skip

const skip_command = shortcuts.Command<Action> { id: :skip, label: "Skip to my turn", keys: "s" }

// Each guest's key is their initial, and nobody's is S.
fn chat_commands(people: [Person]) -> List<shortcuts.Command<Action>> {
  List.filled_by(people.size, guest => shortcuts.Command<Action> {
    id: :chat(guest),
    label: "Chat with {people[guest].label}",
    keys: people[guest].name.first_bytes(1),
  })
}

fn winnies_mood(evening: Evening) -> Mood {
  match evening.phase {
    :chatting(_) if evening.picker() == :winnie => :talking
    :introduced(turn) if turn.by == :winnie => if turn.is_match() { :delighted } else { :sheepish }
    else => :calm
  }
}

view TopBar(evening: Evening, whose_turn: Player, on.help) {
  live is_muted = saved.settings.is_muted

  <header>
    <div class="pill">
      <a class="button ghost icon" href="?" aria-label="Leave the party">
        <Icon name={icons.arrow_left}/>
      </a>
      <h1>{title(evening.occasion.party)}</h1>
    </div>
    if evening.occasion.has_rival {
      <Scoreboard evening={evening} whose_turn={whose_turn}/>
    } else {
      <p class="pill progress">
        <span>{evening.turns.size.with_noun("turn", "turns")}</span>
        <span>
          "{count_couples(evening.turns).total()} of {evening.occasion.party.guest_count() / 2} couples"
        </span>
      </p>
    }
    <div class="pill tools">
      <button
        class="ghost icon"
        aria-label="Mute"
        aria-pressed={@is_muted}
        on.click={saved.set_muted(not @is_muted)}
      >
        <Icon name={if @is_muted { icons.volume_x } else { icons.volume_2 }}/>
      </button>
      <button class="ghost icon" aria-label="Help and settings" on.click={on.help()}>
        <Icon name={icons.circle_question_mark}/>
      </button>
    </div>
  </header>
}

view Scoreboard(evening: Evening, whose_turn: Player) {
  live couples = count_couples(evening.turns)
  live is_hers = if evening.phase == :over {
    @couples.outcome() == :lost
  } else {
    whose_turn == :winnie
  }

  <div class="pill scoreboard">
    <p class="scores">
      <span>"You {@couples.yours}"</span>
      <span class="hers">"Winnie {@couples.winnies}"</span>
    </p>
    <p class="state">
      <span>{evening.turns.size.with_noun("turn", "turns")}</span>
      <strong role="status" class.hers={@is_hers}>
        if evening.phase == :over {
          {announce(@couples.outcome())}
        } else if whose_turn == :you {
          "Your turn"
        } else {
          "Winnie's turn"
        }
      </strong>
    </p>
  </div>
}

view CaptionBar(visit: visit, on.review) {
  live words =
    caption(visit.evening, visit.people, visit.are_tables_moving, saved.settings.is_unhurried)

  <footer>
    <div role="status">
      <p class="headline">{@words.headline}</p>
      <p class="detail">{@words.detail}</p>
    </div>
    if visit.can_skip {
      <button
        class="skip"
        aria-keyshortcuts="S"
        aria-pressed={visit.is_skipping}
        on.click={visit.skip()}
      >
        {skip_command.label}
      </button>
    }
    if visit.evening.phase == :over {
      <button class="primary" autofocus on.click={on.review()}>
        "Hear from {aunt_at(visit.evening.occasion.party).label}"
      </button>
    }
    if visit.time_left is some(share) {
      <div class="time-left" style.width="{share * 100.0}%"></div>
    }
  </footer>
}
