// Hair and hats, in the units of figure.stet.
import ./people { Person }

pub view BackHair(person: Person) {
  <g fill={person.tint.color} stroke={person.tint.color} stroke-width="0">
    if person.hat == :scarf {
      <path d="M21 46q0-31 29-31t29 31q0 20-7 28q6 14-22 17q-28-3-22-17q-7-8-7-28z" fill="#9a4f9e"/>
    }
    match person.hair {
      :bob => <path d="M21 46q0-29 29-29t29 29v15q0 8-10 8h-38q-10 0-10-8z"/>
      :long => <path d="M22 44q0-27 28-27t28 27q0 14 5 28q3 16-14 18l-8-24h-22l-8 24q-17-2-14-18q5-14 5-28z"/>
      :bun => <circle cx="50" cy="15" r="12"/>
      :curls => <path
        d="M28 52a26 26 0 1 1 44 0"
        pathLength="9"
        stroke-width="19"
        stroke-dasharray="0 0.995"
      />
      :waves => <path
        d="M27 58q-8-34 23-35q31 1 23 35"
        pathLength="8"
        stroke-width="19"
        stroke-dasharray="0 0.99"
      />
      :puffs => <path d="M24 22v.1M76 22v.1" stroke-width="27"/>
      :braids => <path d="M25 56l-3 36M75 56l3 36" stroke-width="11" stroke-dasharray="0 8.5"/>
      :short | :quiff | :balding => {}
    }
  </g>
}

pub view FrontHair(person: Person) {
  if person.hat is :scarf | :turban { return }
  <g fill={person.tint.color}>
    match person.hair {
      :short => <path d="M26 45q-3-26 24-26t24 26q-4-6-6-13q-18 5-36 0q-2 7-6 13z"/>
      :quiff => <path d="M26 45q-4-16 4-22q2-14 24-13q10 1 17-3q4 8-2 16q8 7 5 22q-4-6-6-13q-20 4-36-1q-2 8-6 14z"/>
      :bob => <path d="M25 42q0-23 25-23t25 23l-5-5h-40z"/>
      :long => <path
        d="M25 50q-2-31 25-31t25 31q-4-12-13-19q-14 11-37 19z"
        transform="translate(0 -2)"
      />
      :bun | :braids | :puffs => <path d="M26 46q-2-27 24-27t24 27q-17-5-24-17q-7 12-24 17z"/>
      :curls | :waves => <path
        d="M30 32q20-13 40 0"
        pathLength="4"
        stroke={person.tint.color}
        stroke-width="14"
        stroke-dasharray="0 0.99"
      />
      :balding => <path
        d="M26 45q-5-12 6-17q1 10-6 17zM74 45q5-12-6-17q-1 10 6 17z"
        stroke={person.tint.color}
        stroke-width="3"
      />
    }
  </g>
}

pub view Headwear(person: Person) {
  match person.hat {
    :bare => {}
    :top_hat => {
      <path d="M31 1h38l-2 28h-34zM22 29h56" fill="#2c2230" stroke="#2c2230" stroke-width="5"/>
      <path d="M31 19h38v6h-38z" fill="#d8465f"/>
    }
    :sun_hat => {
      <ellipse cx="50" cy="30" rx="43" ry="8" fill="#f6dfa4"/>
      <path d="M29 28q1-19 21-19t21 19z" fill="#f6dfa4"/>
      <path d="M30 25q20 5 40 0" fill="none" stroke={person.color} stroke-width="6"/>
    }
    :beret => <path
      d="M27 33q-13-8 4-17q20-9 40 1q15 9 3 14q-24-5-47 2zM51 13l2-6"
      fill="#34406b"
      stroke="#34406b"
      stroke-width="3"
    />
    :party_hat => {
      <path d="M38 22l17-24l10 27q-14 3-27-3z" fill="#ee6f96"/>
      <path d="M45 14l15 3M55-2v.1" stroke="#ffe08a" stroke-width="5"/>
    }
    :turban => {
      <path d="M25 48q-8-37 25-39q33 2 25 39l-25-17z" fill="#34509b"/>
      <path
        d="M50 31q8-11 17-15M42 26q6-9 14-14M28 34l14-8"
        fill="none"
        stroke="#6f8bd6"
        stroke-width="2"
      />
    }
    :scarf => <path d="M25 50q-2-31 25-31t25 31q-6-18-25-20q-19 2-25 20z" fill="#9a4f9e"/>
    :feather => {
      <path d="M58 18q0-24 26-28q2 22-26 28z" fill="#ffd45e" stroke="#c9962f" stroke-width="1.5"/>
      <path d="M24 31q2-23 26-23t26 23q-26-7-52 0z" fill={person.color}/>
      <path d="M21 31q29-8 58 0" fill="none" stroke="#0b4f46" stroke-width="5"/>
    }
    :blossom => <circle
      cx="71"
      cy="26"
      r="5.5"
      pathLength="5"
      fill="#ffd45e"
      stroke="#ff7f8e"
      stroke-width="8"
      stroke-dasharray="0 1"
    />
  }
}
