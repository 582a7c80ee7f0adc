// When a click or a tap on a button closes a dialog, the second half of a double one mustn't press
// whatever was behind it. Stet drops a second click on a control, but the bench and the sliders act
// as soon as the pointer is down.
import browser

const double_time = 500ms

// How near the second press has to be, in pixels on the screen.
const reach = 30.0

data Click { button: Element, event: MouseEvent }

// The latest click, if it was on a dialog's button, while another would make it a double one.
var first: Click? = none

// A press that began in time is ignored to its end, however long it's held.
var is_ignoring = false

task hear_dialogs { window.on_click(event => note(event), capture: true) }

fn note(event: MouseEvent) {
  if @is_ignoring { return }
  @first = none

  // A click that a key made has no count.
  if event.detail == 0 { return }
  button = event.target?.as<Element>()?.closest("dialog button") else return
  remember(Click { button, event })
}

action remember(take click: Click) {
  restart if running

  @first = click
  await sleep(double_time)
  @first = none
}

fn is_second(press: MouseEvent) -> Bool {
  click = @first else return false
  if click.button.is_connected { return false }
  (press.client_x - click.event.client_x).hypot(press.client_y - click.event.client_y) <= reach
}

// These come before the page's handlers, and before the browser moves a slider or the focus.
task ignore_second_press {
  run while @first is not none or @is_ignoring

  window.on_pointerdown(event => begin(event), capture: true)
  window.on_touchstart(event => ignore(event), capture: true, passive: false)
  window.on_mousedown(event => ignore(event), capture: true)
  window.on_click(event => end(event), capture: true)
}

fn begin(press: MouseEvent) {
  @is_ignoring = is_second(press)
  ignore(press)
}

fn end(click: MouseEvent) {
  if click.detail > 0 { ignore(click) }
  @is_ignoring = false
}

fn ignore(event: Event) {
  if not @is_ignoring { return }
  event.prevent_default()
  event.stop_immediate_propagation()
}
