// The rules, in a dialog.
import widgets/dialog
import widgets/shortcuts
import ./dial { Join }
import ./keys
import ./pool { Food }
import ./portrait { ArmSign }
import ./star { Arm, Curl }

table meaning(curl: Curl) -> Str {
  :plain    => "Plain, where the numbers count up."
  :mirrored => "Mirrored, where they count down."
  :straight => "Straight, where both neighbors are alike."
}

pub view Handbook(on.close) {
  <dialog.Dialog class="handbook" aria-labelledby="handbook-title" on.close={on.close()}>
    <div class="heading">
      <h2 id="handbook-title">"The Host's Handbook"</h2>
      <button class="primary" autofocus on.click={on.close()}>"Back to the guest"</button>
    </div>
    <div class="leaves">
      <div>
        <h3>"Healing"</h3>
        <p>
          "The numbers 1 to 14 run round your guest, and 1 follows 14, as on a clock. "
          "Where unlike numbers touch, the missing ones grow between them by the shorter way round. "
          "A body with nothing missing never changes by itself."
        </p>
        <Join from={6} to={2}/>
        <h3>"Ties"</h3>
        <p>
          "Two numbers 7 apart are a tie. "
          "The new numbers then count up from the first of the two, reading clockwise round the body."
        </p>
        <Join from={8} to={1}/>
      </div>
      <div>
        <h3>"Arms"</h3>
        <p>"An arm grows on every even number, and nowhere else. Reading clockwise, it is:"</p>
        <ul>
          for curl in Curl.all {
            <li>
              <span aria-hidden="true"><ArmSign arm={Arm { number: 10, curl }}/></span>
              {meaning(curl)}
            </li>
          }
        </ul>
        <h3>"Your duties"</h3>
        <p>
          <b>"Feed"</b>
          " the guest, and it sheds a wedge at that spot. "
          <b>"Offer"</b>
          " a wedge back between any two numbers, flipped if you like. Or "
          <b>"set it free"</b>
          ", and its ends meet and heal into a small relative. "
          <b>"Toss"</b>
          " one that you don't want. Tossing isn't a move."
        </p>
        <p>
          <b>"Choose"</b>
          " a body in a corner, by a click or a tap, and it comes to the middle. "
          "A relative there is fed and grafted just as the guest is. Choosing isn't a move."
        </p>
        <p>"A ceremony is held when the arms match the portrait's, in order and in curl."</p>
        <details>
          <summary>"Keyboard"</summary>
          <p>"Enter gives whatever you're holding."</p>
          <shortcuts.Sheet commands={keys.commands(Food.all)}/>
        </details>
      </div>
    </div>
  </dialog.Dialog>
}
