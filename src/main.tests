// Tests what the command does with its files and options. The tests of what it writes on a page are
// with their subjects, such as shows.tests and php.tests.
import file_details
import server/scenarios {
  CommandResult, check_all_or_nothing, check_concurrent, main_host, read_file, run_command,
  write_file,
}
import ./command { home, image_tags, lists, refused, run_on, with_site }

const updated_home = """
  <main>
  <img src=dawn.jpg alt=Dawn width="1600" height="1000" srcset="dawn-800.jpg 800w, dawn.jpg 1600w" sizes="(max-width: 1200px) 100vw, 1200px" loading="eager">
  </main>

  """

// Saving and previewing.

test "a page is updated in place, and a second run changes nothing" with scenarios {
  with_site(() => {
    for count in [1, 0] {
      expect run_command("{lists} index.html")
        == CommandResult { stdout: "index.html: updated {count} of 1 image tag\n" }
      expect read_file("index.html") == updated_home
    }
  })
}

test "a dry run prints each tag that would change, and writes nothing" with scenarios {
  with_site(() => {
    page = "{updated_home}<p>\n<img\n  src=dawn-800.jpg>"
    write_file("index.html", page)
    expect run_command("{lists} {each("-n", "--dry-run")} index.html").stdout
      == `index.html:5: <img src=dawn-800.jpg width="800" height="500" srcset="dawn-800.jpg 800w" `
        + `sizes="(max-width: 800px) 100vw, 800px" loading="eager">`
        + "\nindex.html: would update 1 of 2 image tags\n"
    expect read_file("index.html") == page
  })
}

test "whatever fails, a page is the old one or the new one" with scenarios {
  with_site(() => check_all_or_nothing("{lists} index.html"))
}

test "two runs at once act as if one ran after the other" with scenarios {
  with_site(() => check_concurrent("{lists} index.html", "{lists} index.html"))
}

// The site's folder, and links.

test "--site says where the file list's paths start" with scenarios {
  with_site(() => {
    expect run_command(
      "{lists} --site www/ ./www/trips/../index.html www/trips/oslo.html"
    ).exit_code == 0
    expect read_file("www/index.html") == updated_home
    expect (read_file("www/trips/oslo.html") else "").contains(
      "../dawn-800.jpg 800w, ../dawn.jpg 1600w"
    )
    expect run_command("{lists} --site / index.html").stderr
      == "index.html:2: here/dawn.jpg isn't in the file list, so only its loading is set\n"
    expect run_command("{lists} --site www index.html")
      == refused("index.html: it isn't inside the site's folder, which --site names")
  })
}

fn link(at: Path, target: Path) {
  main_host().run_function(() => {
    file_details.make_symlink(target, at) catch e { panic("the link can be made: {e}") }
  })
}

test "a page that's a link is updated where it really is" with scenarios {
  with_site(() => {
    link("www/latest.html", "trips/oslo.html")
    link("outer.html", "www/trips/oslo.html")
    link("www/journeys", "trips")
    link("site", "www")
    page = each("www/latest.html", "outer.html", "www/journeys/oslo.html", "site/latest.html")
    expect run_command("{lists} --site {each("www", "site")} {page}")
      == CommandResult { stdout: "{page}: updated 2 of 2 image tags\n" }

    // Its addresses start from the folder that it's really in.
    updated = read_file("www/trips/oslo.html") else ""
    expect updated.contains("../dawn-800.jpg 800w, ../dawn.jpg 1600w")
  })
}

test "a link to a page outside the site's folder is refused" with scenarios {
  with_site(() => {
    write_file("www2/index.html", home)
    link("www/up.html", "../index.html")
    link("www/next.html", "../www2/index.html")
    link("www/other", "../www2")
    page = each("www/up.html", "www/next.html", "www/other/index.html", "www2/index.html")
    expect run_command("{lists} --site www {each("", "--dry-run")} {page}")
      == refused("{page}: it isn't inside the site's folder, which --site names")
    expect read_file("index.html") == home
    expect read_file("www2/index.html") == home
  })
}

// Pages that are refused.

test "a page that can't be used doesn't stop the others" with scenarios {
  with_site(() => {
    write_file("dawn.jpg", "\0<img>")
    expect run_command("{lists} dawn.jpg gone.html index.html") == CommandResult {
      exit_code: 2,
      stdout: "index.html: updated 1 of 1 image tag\n",
      stderr: "imgtags: dawn.jpg: it isn't HTML in UTF-8 or a similar encoding\n"
        + "imgtags: gone.html: no such file or folder\n",
    }

    expect read_file("dawn.jpg") == "\0<img>"
    expect read_file("gone.html") is none
  })
}

test "a page outside the site keeps its bytes, and one inside is still updated" with scenarios {
  page = `<main><img src="b.jpg"></main>`
  with_site(() => {
    write_file("outside.html", page)
    write_file("www/p.html", page)
    expect run_command("{lists} --site www outside.html www/gone.html www/p.html")
      == CommandResult {
        exit_code: 2,
        stdout: "www/p.html: updated 1 of 1 image tag\n",
        stderr: "imgtags: outside.html: it isn't inside the site's folder, which --site names\n"
          + "imgtags: www/gone.html: no such file or folder\n",
      }

    expect read_file("outside.html") == page
  })
}

test "a page in UTF-16 is refused" with scenarios {
  with_site(() => {
    page = concat([[0xff, 0xfe], home.bytes.flat_map(byte => [byte, 0])])
    write_file("index.html", page)
    expect run_command("{lists} index.html")
      == refused("index.html: it isn't HTML in UTF-8 or a similar encoding")
  })
}

const menu = `box.innerHTML = "<img src='a.jpg'>";`

test "her script is refused, and the page after it is still updated" with scenarios {
  with_site(() => {
    write_file("menu.JS", menu)
    expect run_on("<main>{image_tags("a")}", arguments: "menu.JS") == CommandResult {
      ..refused("menu.JS: it's a script or JSON, and not a page"),
      stdout: "index.html: updated 1 of 1 image tag\n",
    }

    expect read_file("menu.JS") == menu
  })
}

test "a file is refused just if its name, or a link's target, ends as a script's" with scenarios {
  (ending, is_script) = each(
    (".js", true),
    (".mjs", true),
    (".json", true),
    (".Js", true),
    (".MJS", true),
    (".html.JSON", true),
    (".js.html", false),
    (".jsp", false),
    ("js", false),
    (".php", false),
  )

  (named, real) =
    each(("a{ending}", "a{ending}"), ("link.html", "a{ending}"), ("link{ending}", "a.html"))

  with_site(() => {
    write_file(real, home)
    if named != real { link(system.any_path(named), system.any_path(real)) }
    for option in ["--dry-run", ""] {
      outcome = run_command("{lists} {option} {named}")
      expect (outcome == refused("{named}: it's a script or JSON, and not a page")) == is_script
    }

    expect read_file(real) == if is_script { home } else { updated_home }
  })
}

// Lists and options that are refused.

test "a mistake in a list stops the run before any page is changed" with scenarios {
  with_site(() => {
    write_file("containers.csv", "container,width\nmain,0\n")
    expect run_command("{lists} index.html")
      == refused("containers.csv:2: width: must be from 1 to 1,000,000")
    expect run_command("--files x.csv --containers containers.csv index.html")
      == refused("x.csv: no such file or folder")
    expect read_file("index.html") == home
  })
}

test "a file that's listed twice, in two spellings, stops the run" with scenarios {
  files = """
    path,width,height,bytes
    a.jpg,1200,500,200000
    a-600.jpg,600,250,60000
    b.jpg,1200,500,200000
    big.jpg,1200,1000,400000
    t.jpg,300,200,9000
    ./b.jpg,600,250,60000

    """
  page = `<main><img src="b.jpg"></main>`
  with_site(() => {
    write_file("files.csv", files)
    expect run_on(page) == refused("files.csv:7: b.jpg is listed twice")
    expect read_file("index.html") == page
  })
}

test "a wrong command line is refused" with scenarios {
  arguments =
    each(lists, "index.html", "{lists} --screen-height 0 index.html", "{lists} --site x index.html")
  with_site(() => {
    expect run_command(arguments).exit_code == 2
    expect read_file("index.html") == home
  })
}

test "--also-screen takes two whole numbers from 1 to 1,000,000, and nothing else" with scenarios {
  with_site(() => {
    for wrong in [
      "390x0", "0x844", "1000001x844", "390x1000001", "390", "390x", "x844", "390x844x2", "390X844",
      "+390x844", "390x-844", "390.5x844", "3_90x844", "390x844px", "390x99999999999999999999", "",
    ] {
      outcome = run_command("{lists} --also-screen 390x844 --also-screen={wrong} index.html")
      expect outcome.exit_code == 2 and outcome.stderr.contains("--also-screen")
      expect read_file("index.html") == home
    }

    screens = "--also-screen 1x1000000 --also-screen 1000000x1 --also-screen 1440x900"
    expect run_command("{lists} {screens} index.html").exit_code == 0
    expect read_file("index.html") == updated_home
  })
}
