import server/scenarios { CommandResult, read_file, run_command, write_file }
import ./command { eager, filling, lists, run_on, settle, with_site }
import ./helpers { Sight, updated, values, warnings }

test "her PHP keeps its bytes, and the rest of its page is updated" with scenarios {
  code = """
    <main>
    <?php if ($n > 0) \{ echo "<img src='big.jpg'>"; } ?>
    <?= $n > 1 ? "<img src='big.jpg'>" : "" ?>
    <?php if ($sale) \{ ?>

    """
  rest = "\n<?php } ?>\n</main>\n"
  finished = `<img src="b.jpg" width="1200" height="500" srcset="b.jpg 1200w" `
    + "sizes=\"{filling(1200)}\" {eager}>"
  with_site(() => {
    expect run_on("{code}<img src=\"b.jpg\">{rest}")
      == CommandResult { stdout: "index.html: updated 1 of 1 image tag\n" }
    expect read_file("index.html") == code + finished + rest
  })
}

test "PHP inside an image tag keeps its bytes" with scenarios {
  attribute = each("alt=<?= $photo->title ?>", `loading="<?= $i ? "lazy" : "eager" ?>"`)
  with_site(() => {
    expect settle("<main><img src=a.jpg {attribute}>").page.ends_with(" src=a.jpg {attribute}>")
  })
}

test "a tag's PHP is kept, unless it's in an old value of a tag with no typo" with scenarios {
  page = """
    <main><img src="a.jpg" alt="<?= $p->title ?>">
    <img src="a.jpg" sizes="(max-width: <?= $w ?>px) 100vw">
    <img src="a.jpg" <?php echo $more; ?>></main>

    """
  preview = """
    p.php:1: <img src="a.jpg" alt="<?= $p->title ?>" width="1200" height="500" srcset="a-600.jpg 600w, a.jpg 1200w" sizes="(max-width: 1200px) 100vw, 1200px" loading="eager">
    p.php:2: <img src="a.jpg" sizes="(max-width: 1200px) 100vw, 1200px" width="1200" height="500" srcset="a-600.jpg 600w, a.jpg 1200w" loading="eager">
    p.php:3: <img loading="lazy" sizes="(max-width: 1200px) 100vw, 1200px" srcset="a-600.jpg 600w, a.jpg 1200w" height="500" width="1200" src="a.jpg" <?php echo $more; ?>
    p.php: would update 3 of 3 image tags

    """
  with_site(() => {
    write_file("p.php", page)
    outcome = run_command("{lists} -n p.php")
    expect outcome.exit_code == 0 and outcome.stdout == preview
  })
}

// What follows draws a page with PHP. It knows which bytes are code, whatever a browser would make
// of them.

table Opener | text: Str {
  long       | "<?php "
  capitals   | "<?PHP\n"
  short      | "<?="
}

// § stands for an image tag.
table Statement | text: Str {
  variable      | "$a"
  arrow         | "$a->b"
  comparison    | "$n > 0"
  choice        | `$a ? "lazy" : "eager"`
  double_key    | `$a["w"]`
  single_key    | "$a['w']"
  spaced        | `$a . " width " . $b`
  opener        | "'<?php'"
  picture       | `"§"`
}

data Code { opener: Opener, statements: List<Statement> }

fn Code.text(self, picture: Str) -> Text {
  statements = @statements.map(statement => statement.text.replace("§", picture))
  "{@opener.text}{statements.join(" . ")} ?>"
}

table Around | before: Str | after: Str {
  nothing    | ""          | ""
  comment    | "<!-- "     | " -->"
  script     | "<script>"  | "</script>"
}

test "a page is updated as if the image tags in its code were in comments" (
  blocks: List<(Code, Around, Sight)>,
) {
  picture = "<img src='img/harbor.jpg'>"
  comment = "<!img src='img/harbor.jpg'>"  // This kind can go inside another comment.
  var page = "<div class=grid>"
  for (code, around, sight) in blocks {
    page.add("{around.before}{code.text("§")}{around.after}{sight.text}")
  }

  // The last block needs no end.
  page.add(each("", `<?php if ($n > 0) echo "§";`))
  expect updated(page.replace("§", picture))
    == updated(page.replace("§", comment)).replace(comment, picture)
  expect warnings(page.replace("§", picture)) == warnings(page.replace("§", comment))
}

test "wherever a tag has code, the code keeps its bytes" (code: Code) {
  text = code.text("a.jpg")
  for src in ["img/harbor.jpg", "new.jpg"] {
    for start in ["", "alt=", "width=", "loading=", "sizes=", "srcset=img/harbor.jpg?"] {
      for quote in ["", `"`, "'"] {
        page = "<img src={src} {start.replace("=", "={quote}")}{text}{quote}>"
        changed = updated(page)
        expect changed.contains(text)
        expect values(changed, "loading") == ["eager"]
        expect updated(changed) == changed
      }
    }
  }
}
