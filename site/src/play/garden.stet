// The screen on which the game is played. It fills the window and never scrolls.
import icons { Icon }
import ../occasions { aunt_at, title }
import ../room/floor_plan { FloorPlan }
import ../room/knitting { KnittingAunt }
import ../room/room { Room }
import ../viewport
import ./captions { caption }
import ./guests { Guests }
import ./visiting { visit }

pub view Garden(visit: visit, on.review) {
  live party = visit.evening.party
  live plan = FloorPlan { party: @party, shape: viewport.shape }
  live words = caption(visit.evening, visit.people)
  live turns = visit.evening.turns.size
  live couples = visit.evening.turns.count(turn => turn.is_match())

  <main class="garden at-{@party.name}">
    <header>
      <div class="pill">
        <a class="button ghost icon" href="?" aria-label="Leave the party">
          <Icon name={icons.arrow_left}/>
        </a>
        <h1>{title(@party)}</h1>
      </div>
      <p class="pill progress">
        <span>{@turns.with_noun("turn", "turns")}</span>
        <span>"{@couples} of {@party.guest_count() / 2} couples"</span>
      </p>
    </header>
    <Room plan={@plan}>
      <KnittingAunt aunt={aunt_at(@party)} rows={@turns}/>
      <Guests visit={visit} plan={@plan}/>
    </Room>
    <footer>
      <div role="status">
        <p class="headline">{@words.headline}</p>
        <p class="detail">{@words.detail}</p>
      </div>
      if visit.evening.phase == :over {
        <button class="primary" autofocus on.click={on.review()}>
          "Hear from {aunt_at(@party).label}"
        </button>
      }
    </footer>
  </main>
}
