// The surface that's painted on, by a pointer or by the keys.
import vectors { vec2 }
import ../picture/outlines { map_width }
import ../rules/grid { cell_meters, nearest_cell, Cell }
import ../state/painting
import ../state/studio
import ../state/viewing

pub view Board(children: view()) {
  // A stroke belongs to the pointer that began it, or to none if a key did.
  var holder: Int? = none

  fn press(event: PointerEvent) {
    if event.button != 0 or studio.is_painting { return }
    @holder = event.id
    painting.press(cell_under(event))
  }

  fn follow(event: PointerEvent) {
    if studio.is_painting and @holder != event.id { return }
    if cell_under(event) is some(cell) { painting.move_to(cell) } else { painting.leave_ground() }
  }

  fn press_key(event: KeyEvent) {
    match event.key {
      "ArrowLeft" => painting.move_by(-1, 0)
      "ArrowRight" => painting.move_by(1, 0)
      "ArrowUp" => painting.move_by(0, -1)
      "ArrowDown" => painting.move_by(0, 1)
      " " => if not (studio.is_painting or event.repeat) {
        @holder = none
        painting.press(painting.cursor)
      }
      else => return
    }

    event.prevent_default()
  }

  <div
    class="board"
    tabindex="0"
    role="application"
    aria-label="The site. Move the brush with the arrow keys, and hold Space to paint."
    on.pointerdown={press(event)}
    on.pointermove={follow(event)}
    on.pointerup={if @holder == event.id { studio.end_stroke() }}
    on.pointercancel={if @holder == event.id { studio.cancel_stroke() }}
    on.keydown={press_key(event)}
    on.keyup={if event.key == " " and @holder is none { studio.end_stroke() }}
    on.contextmenu={if studio.is_painting { event.prevent_default() }}
    on.blur={studio.end_stroke()}
  >
    children()
  </div>
}

fn cell_under(event: PointerEvent) -> Cell? {
  viewing.cell_seen_at(vec2(event.x, event.y).scale(F64(map_width) / event.width))
}
