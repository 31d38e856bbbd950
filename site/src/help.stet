// A dialog with the rules and the keys.
import icons { Icon }
import widgets/dialog { Dialog }
import widgets/shortcuts
import ./keys

pub view Help() {
  var is_open = false

  <button class="link" on.click={@is_open = true}>"How it works"</button>
  if @is_open {
    <Dialog aria-label="How it works" on.close={@is_open = false}>
      <div class="row">
        <h2>"How it works"</h2>
        <button class="ghost icon end" aria-label="Close" on.click={@is_open = false}>
          <Icon name={icons.x}/>
        </button>
      </div>
      <ul>
        <li>
          "A stroke lands at dawn of the day chosen in "
          <b>"Lands on"</b>
          ", and changes nothing before then. If the slider is before that dawn, it jumps there. The days that have strokes are circled."
        </li>
        <li>
          "Strokes land by day, and within a day in the order painted, so painting on an early day can change what later strokes do. Undo takes back the one that you painted last."
        </li>
        <li>
          "A tap sows one spore, and a drag scatters many. If they all fall on salt, on mold or other spores, or beside a rival, the stroke drops one more on the nearest free skin under the brush. If there’s none, the page says that nothing took. A spore that doesn’t take at its dawn never does."
        </li>
        <li>"Each patch of skin goes to the colony that reaches it first, for good."</li>
        <li>
          "Verdigris and Sulfur Moth are friends, and so are Bishop’s Plush and Midnight Felt. Widow’s Veil keeps to itself."
        </li>
        <li>
          "Nothing grows on salt, and a closed loop of it keeps mold out. It kills a spore that lands on the same day, but settles only on bare skin, so older mold stays and spreads wherever it still can."
        </li>
        <li>
          "The cloth wipes off salt that lands on the same day, and never mold or a bruise. Mold can grow on wiped skin, and a spore that the salt had stopped takes after all if there’s room. Salt from an earlier day has set, so to wipe that, choose its own day in "
          <b>"Lands on"</b>
          "."
        </li>
        <li>
          "Bruises lead mold where you want it. From their dawn on, each step onto one takes half as long, though a step that’s under way keeps its time."
        </li>
        <li>
          "The page keeps one painting, in this browser, and saves each stroke when the brush lifts."
        </li>
      </ul>
      <h2>"Keys"</h2>
      <p>
        "To paint without a pointer, Tab to the peach, move with the arrows, and hold Enter. Shift makes the steps small."
      </p>
      <shortcuts.Sheet commands={keys.commands}/>
    </Dialog>
  }
}
