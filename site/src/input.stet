// What the viewer can ask of the world.
import extra/gestures { Motion }

pub type Input = gesture(Motion) | zoom(F32)
