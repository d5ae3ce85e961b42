import server/scenarios { CommandResult, read_file }
import ./command { eager, filling, run_on, settle, with_site }
import ./helpers { Sight, updated, values, warnings }

test "her PHP keeps its bytes, and the rest of its page is updated" with scenarios {
  code = """
    <main>
    <?php if ($n > 0) \{ echo "<img src='big.jpg'>"; } ?>
    <?= $n > 1 ? "<img src='big.jpg'>" : "" ?>
    <?php if ($sale) \{ ?>

    """
  rest = "\n<?php } ?>\n</main>\n"
  finished = `<img src="b.jpg" width="1200" height="500" srcset="b.jpg 1200w" `
    + "sizes=\"{filling(1200)}\" {eager}>"
  with_site(() => {
    expect run_on("{code}<img src=\"b.jpg\">{rest}")
      == CommandResult { stdout: "index.html: updated 1 of 1 image tag\n" }
    expect read_file("index.html") == code + finished + rest
  })
}

test "PHP inside an image tag keeps its bytes" with scenarios {
  attribute = each("alt=<?= $photo->title ?>", `loading="<?= $i ? "lazy" : "eager" ?>"`)
  with_site(() => {
    expect settle("<main><img src=a.jpg {attribute}>").page.ends_with(" src=a.jpg {attribute}>")
  })
}

// What follows draws a page with PHP. It knows which bytes are code, whatever a browser would make
// of them.

table Opener | text: Str {
  long       | "<?php "
  capitals   | "<?PHP\n"
  short      | "<?="
}

// § stands for an image tag.
table Statement | text: Str {
  variable      | "$a"
  arrow         | "$a->b"
  comparison    | "$n > 0"
  choice        | `$a ? "lazy" : "eager"`
  double_key    | `$a["w"]`
  single_key    | "$a['w']"
  spaced        | `$a . " width " . $b`
  opener        | "'<?php'"
  picture       | `"§"`
}

data Code { opener: Opener, statements: List<Statement> }

fn Code.text(self, picture: Str) -> Text {
  statements = @statements.map(statement => statement.text.replace("§", picture))
  "{@opener.text}{statements.join(" . ")} ?>"
}

table Around | before: Str | after: Str {
  nothing    | ""          | ""
  comment    | "<!-- "     | " -->"
  script     | "<script>"  | "</script>"
}

test "a page is updated as if the image tags in its code were in comments" (
  blocks: List<(Code, Around, Sight)>,
) {
  picture = "<img src='img/harbor.jpg'>"
  comment = "<!img src='img/harbor.jpg'>"  // This kind can go inside another comment.
  var page = "<div class=grid>"
  for (code, around, sight) in blocks {
    page.add("{around.before}{code.text("§")}{around.after}{sight.text}")
  }

  // The last block needs no end.
  page.add(each("", `<?php if ($n > 0) echo "§";`))
  expect updated(page.replace("§", picture))
    == updated(page.replace("§", comment)).replace(comment, picture)
  expect warnings(page.replace("§", picture)) == warnings(page.replace("§", comment))
}

test "wherever a tag has code, the code keeps its bytes" (code: Code) {
  text = code.text("a.jpg")
  for src in ["img/harbor.jpg", "new.jpg"] {
    for start in ["", "alt=", "width=", "loading=", "sizes=", "srcset=img/harbor.jpg?"] {
      for quote in ["", `"`, "'"] {
        page = "<img src={src} {start.replace("=", "={quote}")}{text}{quote}>"
        changed = updated(page)
        expect changed.contains(text)
        expect values(changed, "loading") == ["eager"]
        expect updated(changed) == changed
      }
    }
  }
}
