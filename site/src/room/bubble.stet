// What a guest says. The offer is stacked on the wish, so that a bubble is no wider than a chair
// and can't hide its neighbor's.
import icons { Icon }
import ../art/pictures { Picture }
import ../rules/cards { Card }

// `reply` is the card of the guest who is being introduced. Each half that it answers lights up.
pub view Bubble(card: Card, reply: Card? = none) {
  <div class="bubble" aria-hidden="true">
    <div class="half offer" class.answered={reply?.wish == card.offer}>
      <span class="words">"offers"</span>
      <span class="sign"><Icon name={icons.gift}/></span>
      <Picture thing={card.offer}/>
    </div>
    <div class="half wish" class.answered={reply?.offer == card.wish}>
      <span class="words">"hopes for"</span>
      <span class="sign"><Icon name={icons.sparkles}/></span>
      <Picture thing={card.wish}/>
    </div>
  </div>
}
