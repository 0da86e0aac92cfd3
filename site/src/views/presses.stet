// Makes a click or a tap do what its control said when it was pressed, or else nothing.
//
// The page can change while a control is held: the press leaves a field, which saves what was
// typed, or another tab saves something. Three things keep the press on its own control.
//
// 1. Keys. A mouse only clicks an element that it both pressed and let go of. So every list of
//    controls is keyed by what they say, and never by their positions. Then no element takes on
//    another's meaning, and one that says the same is kept, so its click still counts. The offers,
//    the locations' rows, their pins and a location's sites have keys for that reason. A finalist's
//    letter and a parcel's id already serve.
// 2. `watch`. A tap goes to whatever is under the finger as it's lifted, so keys aren't enough. A
//    tap is dropped if its control has moved or gone, and it would land on something else. A
//    control is a button, or any element that's marked `data-control`.
// 3. `OnceButton`. The first half of a double click may change what's under the pointer, or what
//    the button does. This button ignores the second half.
import browser

data Touch { control: Element, position: (F64, F64) }

// The control that a finger or a pen has just come down on, and where that was.
var touched: Touch? = none

pub fn watch() {
  document.on_pointerdown(event => @touched = touch_of(event), capture: true)
  document.on_click(event => vet(event), capture: true)
}

fn vet(click: browser.PointerEvent) {
  if has_slipped(click) {
    click.stop_propagation()
    click.prevent_default()
  }

  @touched = none
}

fn touch_of(press: browser.PointerEvent) -> Touch? {
  if press.pointer_type == "mouse" { return none }
  control = try control_of(press)
  Touch { control, position: position_of(control) }
}

// While nothing moves, the browser may still pass a tap to a control that it only just missed.
fn has_slipped(click: browser.PointerEvent) -> Bool {
  Touch { control, position } = @touched else return false
  click.detail > 0 and control_of(click) != control and position_of(control) != position
}

fn control_of(event: browser.PointerEvent) -> Element? {
  element = try event.target?.as<Element>()
  element.closest("button, [data-control]")
}

// One that has gone is at (0, 0).
fn position_of(control: Element) -> (F64, F64) {
  box = control.get_bounding_client_rect()
  (box.x, box.y)
}

pub view OnceButton(children: view(), on.press, ...button) {
  <button ... on.click={if event.click_count < 2 { on.press() }}>
    children()
  </button>
}
