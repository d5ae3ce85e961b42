// Follows a page's elements as they open and close, and says whether what comes next is in view.
import ./containers { Shows }

// An open element. `children_left` is how many of its children may still be in view, counting one
// that's open, or none if they all may.
type Parent { children_left: Shows? }

fn Parent.is_full(self) -> Bool { @children_left == 0 }

fn Parent.end_child(edit self) {
  if @children_left is some(left) and left > 0 { @children_left = left - 1 }
}

pub type View { parents: List<Parent> }

pub fn View.new() -> View { View { parents: [] } }

pub fn View.is_in_view(self) -> Bool { not @is_parent_full() }

fn View.is_parent_full(self) -> Bool { @parents.last() is some(parent) and parent.is_full() }

// `shows` is from the element's row on this screen.
pub fn View.open(edit self, name: Str, shows: Shows?) {
  // An image has no children, so its own row mustn't put it out of view.
  own = if name == "img" { none } else { shows }
  @parents.push(Parent { children_left: if @is_parent_full() { 0 } else { own } })
}

pub fn View.close(edit self) {
  _ = @parents.pop() else panic("only an open element is closed")
  if edit @parents.last() is some(parent) { parent.end_child() }
}
