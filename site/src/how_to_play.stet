// The rules of the game, in a player's words.
import icons { Icon }

pub view HowToPlay() {
  <ol>
    <li>
      <Icon name={icons.messages_square}/>
      <h3>"Chat with two guests"</h3>
      <p>"Each shows what they offer and what they hope for, but only for a moment."</p>
    </li>
    <li>
      <Icon name={icons.heart}/>
      <h3>"Answer both wishes"</h3>
      <p>"Everyone has exactly one partner who fits both ways. Plenty fit just one way."</p>
    </li>
    <li>
      <Icon name={icons.footprints}/>
      <h3>"Mind the tables"</h3>
      <p>"Now and then two guests change places, always in full view."</p>
    </li>
    <li>
      <Icon name={icons.glasses}/>
      <h3>"Face the aunt"</h3>
      <p>"She knows only what you were shown, and never calls bad luck forgetting."</p>
    </li>
  </ol>
}
