// The aunt in her wicker chair. She knits a row for each turn, and it's the same wool however the
// turn went, since she gives nothing away until the evening is over.
import ../art/figure { Figure }
import ../art/people { Person }
import ./floor_plan
import ./room { Spot }

pub view KnittingAunt(aunt: Person, rows: Size) {
  length = 12 + min(rows, 36)

  <Spot at={floor_plan.aunt} role="img" aria-label="{aunt.label}, knitting">
    <svg class="layer" viewBox="-20 -15 140 190" aria-hidden="true">
      <ellipse cx="50" cy="163" rx="52" ry="9" fill="#00000030"/>
      <path d="M20 166l4-60h52l4 60z" fill="#b98a4e"/>
      <ellipse cx="50" cy="58" rx="56" ry="66" fill="#e2bd7f" stroke="#b98a4e" stroke-width="6"/>
      <ellipse
        cx="50"
        cy="58"
        rx="44"
        ry="54"
        fill="none"
        stroke="#c9a063"
        stroke-width="12"
        stroke-linecap="butt"
        stroke-dasharray="2 7"
      />
    </svg>
    <div class="aunt"><Figure person={aunt}/></div>
    <svg class="layer" viewBox="-20 -15 140 190" aria-hidden="true">
      <path d="M62 116q34 8 22 30t18 14" fill="none" stroke="#f2b84b" stroke-width="1.5"/>
      <circle cx="104" cy="158" r="9" fill="#f2b84b"/>
      <rect class="scarf" x="38" y="114" width="24" height={length} rx="3" fill="#f2b84b"/>
      <path
        d="M50 116v{length - 4}"
        stroke="#d1922a"
        stroke-width="20"
        stroke-linecap="butt"
        stroke-dasharray="1 3"
      />
      <path class="needle" d="M20 122l48-14"/>
      <path class="needle other" d="M80 122l-48-14"/>
    </svg>
  </Spot>
}
