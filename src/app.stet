// The state of the editor, and what the user can do to it.
import ./shape { Shape }

pub data App { shape: Shape = Shape { outline: :oval, width: 130, height: 90 } }
