// For claims about the mutations that save a form.
import calls { Edit }

// Whether the person asked for `typed`. A claim that a mutation saves what it returns needs this
// too, or it could keep the old value.
pub spec fn asks_for<T: Copy + Owned + Equal>(change: Edit<T>, typed: T) -> Bool {
  any shown: T {
    (change.over(shown) == typed) catch _ { false }
  }
}
