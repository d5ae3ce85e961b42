import server/scenarios { CommandResult, run_command, write_file }
import ./command { home, lists, with_site }

table Warning | tag: Str                               | exit_code: u8 | message: Str {
  unlisted    | "<main><img src=b%20c.jpg>"            | 1             | "b c.jpg isn't in the file list, so only its loading is set"
  no_src      | "<main><img alt=Dawn>"                 | 1             | "the tag has no src, so only its loading is set"
  blank_src   | "<main><img src=' '>"                  | 1             | "the tag has no src, so only its loading is set"
  remote      | "<main><img src=//x.example/dawn.jpg>" | 0             | "the picture isn't a file of this site, so only its loading is set"
  resized     | "<main><img src=dawn.jpg width=50%>"   | 0             | "width 50% becomes 1600; if that was a display size, set it in CSS"
  lowered     | "<main><img src=dawn.jpg height=40>"   | 0             | "height 40 becomes 1000; if that was a display size, set it in CSS"
  loose       | "<img src=dawn.jpg>"                   | 0             | "dawn.jpg is in no listed container, so it's taken to fill the screen"
  small       | "<p><img src=dawn-800.jpg>"            | 0             | "dawn-800.jpg is narrower than its container; name dawn.jpg in src to offer more"
}

test "a doubtful tag is reported with its line, and the page is still updated" with scenarios {
  warning = each(Warning.all)
  with_site(() => {
    write_file("containers.csv", "container,width\nmain,800\np,801\n")
    write_file("index.html", home + warning.tag)
    expect run_command("{lists} index.html") == CommandResult {
      exit_code: warning.exit_code,
      stdout: "index.html: updated 2 of 2 image tags\n",
      stderr: "index.html:4: {warning.message}\n",
    }
  })
}

test "a word or an empty value isn't reported as a display size" with scenarios {
  with_site(() => {
    write_file("index.html", "<main><img src=dawn.jpg height='' alt=Full width view>")
    expect run_command("{lists} index.html")
      == CommandResult { stdout: "index.html: updated 1 of 1 image tag\n" }
  })
}
