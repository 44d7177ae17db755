// The rules and the settings, over a party that waits meanwhile.
import widgets/dialog { Dialog }
import ../how_to_play { HowToPlay }
import ../saved

pub view Help(has_rival: Bool, on.close) {
  <Dialog aria-label="How to play" on.close={on.close()}>
    <div class="stack">
      // A dialog opens scrolled to whatever has the focus.
      <h2 tabindex="-1" autofocus>"How to play"</h2>
      <HowToPlay/>
      <p>"With a keyboard, press a guest's initial to chat with them."</p>
      <details open={has_rival}>
        <summary>"Taking on Cousin Winnie"</summary>
        <div class="stack">
          <p>
            "In a contest, you go first. A match scores a couple and earns another turn, and a miss passes the turn. More couples wins, and equal scores draw."
          </p>
          <p>
            "You see all of her chats, and she sees yours. She remembers the last two turns at the tea, three at the supper and four at the wedding."
          </p>
          <p>
            "If she's too slow, press “Skip to my turn”, or the S key. Her couples go straight to the dance floor, and you still see her miss, and anyone who changes tables."
          </p>
        </div>
      </details>
      <label>
        <input
          type="checkbox"
          role="switch"
          checked={saved.settings.is_unhurried}
          on.change={saved.set_unhurried(checked)}
        />
        "Keep the pictures up until my next pick"
      </label>
      <button class="primary" on.click={on.close()}>"Back to the party"</button>
    </div>
  </Dialog>
}
