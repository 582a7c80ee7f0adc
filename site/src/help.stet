import icons { Icon }
import widgets/dialog
import widgets/shortcuts
import ./keys

pub view Help() {
  var is_open = false

  <button class="small ghost" on.click={@is_open = true}>
    <Icon name={icons.book_open}/>"How to play"
  </button>
  if @is_open {
    <dialog.Dialog aria-labelledby="help-title" on.close={@is_open = false}>
      <h2 id="help-title" tabindex="-1" autofocus>"Light every cup with one flash"</h2>
      <p>"White light is seven colors, and a stone bends each one differently."</p>
      <p>
        <b>"Aim. "</b>
        "Drag on the stone to choose where the flash enters, and outside it to swing the lamp. "
        "The thin lines show how the brightest light will begin."
      </p>
      <p>
        <b>"Cups. "</b>
        "A cup takes only its own color, as it leaves the stone by the facet that's striped in "
        "that color, and needs a tenth of that color's light. Everything else passes over it."
      </p>
      <p>
        <b>"Facets. "</b>
        "Light that meets a facet nearly head-on splits: some gets out, and some is reflected. "
        "At a shallow angle, all of it is trapped. Violet bends most, and is trapped soonest."
      </p>
      <p>
        <b>"Looking back. "</b>
        "Light takes the same path both ways. Press a cup to shine its color back at the stone, "
        "and slide Look at along its facet. Each lead is an aim that lights that cup. Press one, "
        "or its ghost lamp on the rail, and then Flash to see what else it lights. Press the cup "
        "again to stop."
      </p>
      <p>
        <b>"Tries. "</b>
        "A flash that reaches its end is a try. A lead that you've tried says how many cups it "
        "lit, and Best try goes back to the aim that lit the most."
      </p>
      <shortcuts.Sheet commands={keys.commands}/>
      <button class="primary" on.click={@is_open = false}>"Back to the bench"</button>
    </dialog.Dialog>
  }
}
