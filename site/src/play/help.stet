// The rules and the settings, over a party that waits meanwhile.
import widgets/dialog { Dialog }
import ../how_to_play { HowToPlay }
import ../saved

pub view Help(on.close) {
  <Dialog aria-label="How to play" on.close={on.close()}>
    <div class="stack">
      <h2>"How to play"</h2>
      <HowToPlay/>
      <p>"With a keyboard, press a guest's initial to chat with them."</p>
      <label>
        <input
          type="checkbox"
          role="switch"
          checked={saved.settings.is_unhurried}
          on.change={saved.set_unhurried(checked)}
        />
        "Keep the pictures up until my next pick"
      </label>
      <button class="primary" autofocus on.click={on.close()}>"Back to the party"</button>
    </div>
  </Dialog>
}
