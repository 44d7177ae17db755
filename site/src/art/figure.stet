// Draws a person, 100 units wide and 170 tall, with the middle of their face at (50, 46).
import ./hair { BackHair, FrontHair, Headwear }
import ./people { Person }

pub type Mood = calm | talking | delighted | sheepish

pub view Figure(person: Person, mood: Mood = :calm) {
  <svg class="figure" viewBox="0 0 100 170" aria-hidden="true">
    <Body person={person}/>
    <Head person={person} mood={mood}/>
  </svg>
}

// Just the head and shoulders, in a circle.
pub view Portrait(person: Person, mood: Mood = :calm) {
  <svg class="portrait" viewBox="6 2 88 88" aria-hidden="true">
    <Body person={person}/>
    <Head person={person} mood={mood}/>
  </svg>
}

view Body(person: Person) {
  <g class="body" fill={person.color}>
    if person.outfit is :dress | :shawl {
      <path d="M42 140v22M58 140v22" stroke={person.skin.color} stroke-width="8"/>
      <path d="M33 104h34l12 44q-29 9-58 0z"/>
    } else {
      <path d="M41 116v45M59 116v45" stroke="#3b3550" stroke-width="15"/>
    }
    <path d="M36 164h9M55 164h9" stroke="#2c2230" stroke-width="8"/>
    <path
      d="M31 82q-11 12-10 32M69 82q11 12 10 32"
      fill="none"
      stroke={person.color}
      stroke-width="12"
    />
    <path d="M21 119v1M79 119v1" stroke={person.skin.color} stroke-width="11"/>
    <path d="M29 86q1-13 21-14q20 1 21 14v36h-42z"/>
    <path d="M43 64h14v10q-7 8-14 0z" fill={person.skin.color}/>
    match person.outfit {
      :dress => <path
        d="M38 77q12 15 24 0"
        fill="none"
        stroke="#fff8ea"
        stroke-width="4"
        pathLength="6"
        stroke-dasharray="0 0.995"
      />
      :stripes => <path d="M31 86h38M31 97h38M31 108h38" stroke="#fff8ea" stroke-width="4"/>
      :suit => {
        <path d="M40 74l10 4l10-4l-10 30z" fill="#fff8ea"/>
        <path d="M42 76l16 9v-9l-16 9z" fill="#2c2230"/>
      }
      :shawl => {
        <path d="M41 72q-18 3-22 22l31 20l31-20q-4-19-22-22l-9 13z" fill="#f6e7cd"/>
        <path
          d="M20 97l30 19l30-19"
          fill="none"
          stroke="#f6e7cd"
          stroke-width="5"
          stroke-dasharray="0 6"
        />
        <circle cx="50" cy="88" r="4.5" stroke="#e3ac3a" stroke-width="2"/>
      }
    }
  </g>
}

view Head(person: Person, mood: Mood) {
  <g class="head">
    <BackHair person={person}/>
    if person.hat != :scarf {
      <path d="M27 48v2M73 48v2" stroke={person.skin.color} stroke-width="9"/>
    }
    <ellipse cx="50" cy="46" rx="23" ry="24" fill={person.skin.color}/>
    <path d="M35 55h2M63 55h2" stroke="#f0605a" stroke-opacity="0.3" stroke-width="8"/>
    <FrontHair person={person}/>
    <Detail person={person}/>
    <Expression mood={mood}/>
    <Headwear person={person}/>
  </g>
}

view Expression(mood: Mood) {
  <g fill="none" stroke="#2c1a24" stroke-width="2">
    if mood == :delighted {
      <path d="M37 48q4-6 8 0M55 48q4-6 8 0"/>
    } else {
      <path class="eyes" d="M41 46v1.5M59 46v1.5" stroke-width="4.6"/>
    }
    <path d="M48 53q2 2 4 0" stroke-opacity="0.35"/>
    match mood {
      :calm => <path d="M44 59q6 5 12 0"/>
      :talking => <ellipse cx="50" cy="61" rx="3.5" ry="3" fill="#8c2f3d" stroke-width="1.5"/>
      :delighted => <path d="M43 58h14q-1 8-7 8t-7-8z" fill="#8c2f3d" stroke-width="1.5"/>
      :sheepish => <path d="M45 62q5-3 11-1"/>
    }
  </g>
}

view Detail(person: Person) {
  match person.detail {
    :plain => {}
    :glasses => <g fill="#fff" fill-opacity="0.3" stroke="#3a2a3a" stroke-width="1.7">
      <circle cx="40" cy="47" r="7.5"/>
      <circle cx="60" cy="47" r="7.5"/>
      <path d="M47.5 46h5"/>
    </g>
    :moustache => <path
      d="M50 54q-7-3-10 1q-3 2-6 0q3 8 16 3q13 5 16-3q-3 2-6 0q-3-4-10-1z"
      fill={person.tint.color}
    />
    :beard => {
      <path d="M27 47q-1 30 23 31q24-1 23-31q-4 9-13 7h-20q-9 2-13-7z" fill={person.tint.color}/>
      <ellipse cx="50" cy="61" rx="9" ry="5.5" fill={person.skin.color}/>
    }
    :earrings => <g fill="none" stroke="#ffd45e" stroke-width="2.4">
      <circle cx="25" cy="58" r="4.5"/>
      <circle cx="75" cy="58" r="4.5"/>
    </g>
    :freckles => <path
      d="M34 53v.1M38 56v.1M33 57v.1M66 53v.1M62 56v.1M67 57v.1"
      stroke="#b5602f"
      stroke-width="1.8"
    />
  }
}
