// Keeps a tap from going to a control that has come under the finger since it was put down.
import browser

data Touch { control: Element, position: (F64, F64) }

// The control that a finger or a pen has just come down on, and where that was.
var touched: Touch? = none

pub fn watch() {
  document.on_pointerdown(event => @touched = touch_of(event), capture: true)
  document.on_click(event => vet(event), capture: true)
}

fn vet(click: browser.PointerEvent) {
  if has_slipped(click) {
    click.stop_propagation()
    click.prevent_default()
  }

  @touched = none
}

// A mouse only clicks the element that it pressed, so it's enough that each list is keyed by what
// its controls say. But a tap goes to whatever is under the finger as it's lifted.
fn touch_of(press: browser.PointerEvent) -> Touch? {
  if press.pointer_type == "mouse" { return none }
  control = try control_of(press)
  Touch { control, position: position_of(control) }
}

// While nothing moves, the browser may still pass a tap to a control that it only just missed.
fn has_slipped(click: browser.PointerEvent) -> Bool {
  Touch { control, position } = @touched else return false
  click.detail > 0 and control_of(click) != control and position_of(control) != position
}

fn control_of(event: browser.PointerEvent) -> Element? {
  element = try event.target?.as<Element>()
  element.closest("button, .pin, .parcel-target")
}

// One that has gone is at (0, 0).
fn position_of(control: Element) -> (F64, F64) {
  box = control.get_bounding_client_rect()
  (box.x, box.y)
}
