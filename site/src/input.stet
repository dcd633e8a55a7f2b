// What the viewer can ask of the world.
import shading { Vec2 }
import extra/gestures { Motion }
import ./warehouse/catalog { Product }
import ./warehouse/grid { Direction }
import ./warehouse/plan { Plan }

pub type Tool = move | paint | rub

// A Vec2 here is a place on the canvas, in CSS pixels. The marker is the keyboard's pointer.
pub type Input =
  | gesture(Motion)
  | zoom(F32)
  | press(Vec2, Tool)
  | release
  | cancel
  | empty_hand
  | tap(Vec2, Tool)
  | move_marker(Direction)
  | use_marker(Tool)
  | clear_paint
  | toggle_ride
  | toggle_shift
  | choose_plan(Plan)
  | toggle_craze(Product)
  | highlight(Product?)
