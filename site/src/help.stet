// A dialog with the rules and the keys.
import icons { Icon }
import widgets/dialog { Dialog }
import widgets/shortcuts
import ./keys

pub view Help() {
  var is_open = false

  <button class="link" on.click={@is_open = true}>"How it works"</button>
  if @is_open {
    <Dialog aria-label="How it works" on.close={@is_open = false}>
      <div class="row">
        <h2>"How it works"</h2>
        <button class="ghost icon end" aria-label="Close" on.click={@is_open = false}>
          <Icon name={icons.x}/>
        </button>
      </div>
      <ul>
        <li>
          "Every stroke lands on day 0, whichever day you’re looking at. A tap sows one spore, and a drag scatters many."
        </li>
        <li>
          "If all of a stroke’s spores fall on salt, on other spores or beside a rival’s, it drops one more on the nearest free skin under the brush. If there’s none, the page says that nothing took. Salt that you add afterward still kills a spore."
        </li>
        <li>"Each patch of skin goes to the colony that reaches it first, for good."</li>
        <li>
          "Verdigris and Sulfur Moth are friends, and so are Bishop’s Plush and Midnight Felt. Widow’s Veil keeps to itself."
        </li>
        <li>
          "Nothing grows on salt, and a closed loop of it keeps mold out. Bruises lead mold where you want it."
        </li>
        <li>
          "The page keeps one painting, in this browser, and saves each stroke when the brush lifts."
        </li>
      </ul>
      <h2>"Keys"</h2>
      <p>
        "To paint without a pointer, Tab to the peach, move with the arrows, and hold Enter. Shift makes the steps small."
      </p>
      <shortcuts.Sheet commands={keys.commands}/>
    </Dialog>
  }
}
