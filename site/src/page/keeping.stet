// The browser's copy of the layout. A tab takes its land from it once, as it opens, so no tab's
// land follows another's.
import storage
import ../world/layout { Layout }

// The default is never used, since a first visit's scene depends on the window's shape.
live kept =
  storage.slot("layout", Layout.of_scene(:empty, 1, false, :one_each), shows_notice: false)

// This tab's layout, as it was when the tab opened or last changed it.
var latest: Layout? = none

table Trouble | sentence: Str {
  unreadable  | "The kept layout couldn't be read, so this is Homestead."
  not_kept    | "This browser won't store anything, so the layout isn't being kept."
}

var trouble: Trouble? = none

// The layout to open with. If nothing at all was kept, `first` is, so that a reload can't turn it.
pub fn recall(first: Layout) -> Layout {
  if @kept.is_unreadable {
    (@latest, @trouble) = (first, :unreadable)
  } else if @kept.found is some(found) {
    @latest = found
    return found
  } else {
    keep(first)
  }

  first
}

// Whether what's kept now is tool-changed land that isn't this tab's. It's read again, since a tab
// that has been frozen in the background may not have heard of another's change.
pub fn holds_others_work() -> Bool {
  @kept.read_again()
  found = @kept.found else return false
  found.origin.is_touched
    and not (@latest is some(own) and own.origin.is_touched and own.land == found.land)
}

// A click that changed nothing mustn't overwrite another tab's work.
pub fn keep(layout: Layout) {
  if @latest == layout { return }
  @latest = layout
  @kept.set(layout)
  @trouble = if @kept.has_failed { :not_kept } else { none }
}

pub view KeepingNotice() {
  <p id="keeping" role="status">
    if @trouble is some(trouble) { {trouble.sentence} }
  </p>
}
