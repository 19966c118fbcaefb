// What one board remembers from key to key: its selection, its open dialog and its latest request.
// None of it is saved, or shared with other boards.
import ./desk { Visit }
import ./report { Name }
import ./request { Request }
import ./selection { Selection }

pub data ScreenState {
  selection: Selection = Selection.new(),

  // What's typed in the search dialog, while that's open.
  query: Text? = none,
  // The visit that the assistant is being asked whether to call off.
  calling_off: Visit? = none,
  // The student whose details are open.
  inspecting: Name? = none,
  // The position of the selected exercise, while the overview is open.
  overview: Size? = none,

  // Why the last request came to nothing.
  notice: Text? = none,
  // What the last key asked for, until the program takes it.
  request: Request? = none,
}
