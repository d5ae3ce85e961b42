// Follows a page's elements as they open and close, and says whether what comes next is in view.
import ./containers { Shows }
import ./outline { can_be_in_head }

// An open element. `children_left` is how many of its children may still be in view, counting one
// that's open, or none if they all may. `began_full` is true if not even its first is in view.
// `is_outer` marks an `html` or a `head` at the page's top.
type Parent { children_left: Shows?, began_full: Bool = false, is_outer: Bool = false }

fn Parent.is_full(self) -> Bool { @children_left == 0 }

fn Parent.end_child(edit self) {
  if @children_left is some(left) and left > 0 { @children_left = left - 1 }
}

// `body` stands in for a `body` tag that's left out. It begins at the first text or element that
// can't be in a head, and from there on its children are the elements at the page's top.
pub type View { body: Parent, has_body_begun: Bool = false, parents: List<Parent> = [] }

pub fn View.new(body_shows: Shows?) -> View { View { body: Parent { children_left: body_shows } } }

pub fn View.is_beyond_shows(self) -> Bool { @body.is_full() or @is_parent_full() }

fn View.is_parent_full(self) -> Bool { @parents.last() is some(parent) and parent.is_full() }

fn View.is_at_top(self) -> Bool { @parents.last()?.is_outer else true }

// `shows` is from the element's row on this screen. `counts_as_first` is for the summary of a
// closed `details`, which is estimated as if nothing came before it.
pub fn View.open(edit self, name: Str, shows: Shows?, counts_as_first: Bool) {
  is_outer = @is_at_top() and name is "html" | "head"
  if @is_at_top() and not is_outer and not can_be_in_head(name) { @has_body_begun = true }

  // A `body` tag counts its own children, and may match a more specific row.
  if @is_at_top() and name == "body" { @body.children_left = none }

  // An image has no children, so its own row mustn't put it out of view.
  own = if name == "img" { none } else { shows }
  is_left_out = if counts_as_first {
    @parents.last()?.began_full == true
  } else {
    @is_parent_full()
  }

  children_left: Shows? = if is_left_out { 0 } else { own }
  @parents.push(Parent { children_left, began_full: children_left == 0, is_outer })
}

pub fn View.close(edit self) {
  closed = @parents.pop() else panic("only an open element is closed")
  if edit @parents.last() is some(parent) { parent.end_child() }
  if @has_body_begun and @is_at_top() and not closed.is_outer { @body.end_child() }
}

pub fn View.add_text(edit self) {
  if @is_at_top() { @has_body_begun = true }
}
