// Decides whether a visitor sees what comes next in an element, when the page opens. She doesn't if
// the page's markup hides it, or if it's beyond what a container `shows`.
import html
import html/appearance
import ./containers { Shows }

// What an element hides of its contents. A closed `details` hides all but its first `summary`.
type Hiding = nothing | all_but_summary | everything

// The view into one open element. `shows` is none if there's no limit, and 0 if the element is
// itself beyond a limit.
pub type View { hiding: Hiding = :nothing, shows: Shows?, ended_children: Size = 0 }

pub fn View.new(shows: Shows?) -> View { View { shows } }

pub fn View.is_hidden(self) -> Bool { @hiding != :nothing }

pub fn View.hides_everything(self) -> Bool { @hiding == :everything }

pub fn View.is_beyond_shows(self) -> Bool { @shows is some(count) and @ended_children >= count }

// Returns the view into `child`. `shows` is from its own row on this screen.
pub fn View.open_child(edit self, child: html.Tag, shows: Shows?) -> View {
  if @hiding == :all_but_summary and child.name == "summary" {
    @hiding = :everything

    // The summary is seen as if nothing came before it.
    return View.new(@shows).of_child(child, shows)
  }

  @of_child(child, shows)
}

pub fn View.close_child(edit self) { @ended_children += 1 }

fn View.of_child(self, child: html.Tag, shows: Shows?) -> View {
  View {
    hiding: if @is_hidden() { :everything } else { hiding_of(child) },
    shows: if @is_beyond_shows() { 0 } else { shows },
  }
}

fn hiding_of(element: html.Tag) -> Hiding {
  if hides_contents(element) { return :everything }
  if element.name == "details" and element.get("open") is none { return :all_but_summary }
  :nothing
}

// What's inside a drawing, a menu or a player isn't laid out in lines, so those are passed over
// too.
fn hides_contents(element: html.Tag) -> Bool {
  match element.name {
    "base" | "link" | "meta" | "title" | "script" | "style" | "template" | "datalist" => true
    "noscript" | "noembed" | "noframes" => true
    "iframe" | "svg" | "canvas" | "video" | "audio" | "select" | "textarea" => true
    "dialog" if element.get("open") is none => true
    else => {
      // The value is left out, since `read_style` takes "until-found" to be displayed.
      is_marked = element.get("hidden") is not none or element.get("popover") is not none
      style = appearance.read_style(element.get("style") else "", if is_marked { "" } else { none })
      style.is_displayed == false
    }
  }
}
