// What the built-in helper takes for a name: in a file that isn't text, after a backslash, in
// base64 data, and in a page that helpers share.
import exec { Script }
import json
import server/scenarios { read_file, write_file }
import /src/config { Config }
import /src/main {
  Picks, built_in_helper, cart, expect_run, in_empty_project, in_project, one_helper, picked,
  renamed, says, settings, shared_pages, success, texts, three_languages,
}
import /src/styles { Style }

test "the built-in helper leaves a file that isn't text alone, and says so" with scenarios {
  in_project(() => {
    write_file(".spoken-rename.json", settings.replace(`"*.css"`, `"*.css", "docs/**"`))
    database = concat(["SQLite format 3", [0, 16], "(cart-id)", [0xff]])
    write_file("docs/shop.db", database)
    write_file("docs/logo.png", concat([[0x89], "PNG", [0, 0]]))
    said = says(cart)
    expect scenarios.read_file_bytes("docs/shop.db") == database and texts() == renamed
    expect said == (1, "{success}I only rename in text, so I left shop dot db in docs alone.\n")
  })
}

test "a one-letter name that may be an escape is skipped, even after anyway" with scenarios {
  in_project(() => {
    write_file(config.file_name, one_helper(["*.py", "*.js"], [:snake, :camel]))
    write_file("a.py", "n = x = 3\ns = \"a\"\nprint(\"%s\\n\" % s, n % x)\n")
    write_file("b.py", `print("\n")`)
    said = says("n to count and s to label anyway and x to width")
    expect read_file("a.py") == "n = width = 3\ns = \"a\"\nprint(\"%s\\n\" % s, n % width)\n"
    expect read_file("b.py") == `print("\n")`
    expect said
      == (
        1,
        """
          Renamed x to width, in 1 file. The check passed.
          Skipped n to count, because it may be an escape on line 3 of a dot py.
          Skipped s to label, because it may be an escape on line 3 of a dot py.

          """,
      )
  })
}

test "an embedded image keeps its data" with scenarios {
  image = `show("data:image/png;base64,o9IdQ4+Id/id+x0=",`
  expect_run(
    "id to identifier everywhere",
    [
      (
        "a.js",
        "{image}getId(id))\nshow(`data:image/png;base64,$\{id\}`)\n",
        "{image}getIdentifier(identifier))\nshow(`data:image/png;base64,$\{identifier\}`)\n",
      ),
    ],
    0,
    ["Renamed id to identifier, in 1 file. The check passed."],
  )
}

const bits_of_data: List<Text> = ["id", "Id", "ID", "ids", "getId", "x", "9", "+", "/", "="]

test "base64 data is kept, and makes no difference to what a run does or says" (
  first: Picks,
  second: Picks,
) with scenarios {
  set_time_limit(120s)
  in_empty_project(() => {
    write_file(".spoken-rename.json", three_languages)
    said = "id to key{each("", " everywhere", " everywhere except get id")}"
    path = each("a.js", "a.css")
    drawn = [first, second].map(picks => ";base64,{picked(picks, bits_of_data)}")
    var outcomes = List<(Int, Text)>()
    for images in [drawn, List.filled(2, Text(";base64,"))] {
      write_file(path, "{images[0]}\n(id, getId)\n{images[1]}")
      write_file("b.js", "\u{0}{images[0]}")
      write_file("c.py", images[1])
      outcomes.push(says(said))
      code = if said.ends_with("everywhere") { "(key, getKey)" } else { "(key, getId)" }
      expect read_file(path) == "{images[0]}\n{code}\n{images[1]}"
      expect read_file("c.py") == images[1]
    }

    expect outcomes[0] == outcomes[1]
  })
}

test "base64 data ends where its characters do, and a name that begins in it stays" with scenarios {
  expect_run(
    "id to key everywhere",
    [
      (
        "a.js",
        ";base64,Zg==.id ;base64,o9_id base64,id",
        ";base64,Zg==.key ;base64,o9_id base64,key",
      ),
      ("b.css", ";base64,o9-id\nid ;base64, id", ";base64,o9-id\nkey ;base64, key"),
    ],
    0,
    ["Renamed id to key, in 2 files. The check passed."],
  )
}

test "an outside helper may edit base64 data, and a new name there collides" with scenarios {
  in_project(() => {
    write_file("web/c.js", ";base64,+cartId+")
    write_file("d.js", ";base64,+basketId+")
    reply = `{"edits": [{"rename": 0, "file": "web/c.js", "start": 9, "from": "cartId", "to": "basketId"}]}`
    Exec.register("web-helper", Script { steps: [:read_to_end, :stdout(reply)] })
    expect says(cart).1.contains("the new name is already on line 1 of d dot js")
    expect says("{cart} anyway") == (0, success) and read_file("web/c.js") == ";base64,+basketId+"
  })
}

test "a class name is one name in a page that a kebab-case helper shares" with scenarios {
  expect_run(
    "cart to basket",
    [
      ("a.js", "total = cart-1\n", "total = basket-1\n"),
      (
        "a.html",
        "<p class=\"cart-item\" onclick=\"show(cart)\">\n",
        "<p class=\"cart-item\" onclick=\"show(basket)\">\n",
      ),
      ("a.css", ".basket-item \{ display: none \}\n", ".basket-item \{ display: none \}\n"),
    ],
    0,
    [
      "Renamed cart to basket, in 2 files. The check passed.",
      "I left cart in 1 other name, first in cart item on line 1 of a dot html.",
      "To include longer names, say everywhere after that rename.",
    ],
    shared_pages,
  )
}

test "everywhere renames or spares a class name in a shared page as a whole" with scenarios {
  expect_run(
    "cart to shopping bag everywhere except cart horse",
    [
      ("a.js", "cart = 1\n", "shoppingBag = 1\n"),
      (
        "a.html",
        "<p class=\"cart-item cart-horse\" onclick=\"addCart()\">\n",
        "<p class=\"shopping-bag-item cart-horse\" onclick=\"addShoppingBag()\">\n",
      ),
      ("a.css", ".cart-item, .cart-horse \{\}\n", ".shopping-bag-item, .cart-horse \{\}\n"),
    ],
    0,
    ["Renamed cart to shopping bag, in 3 files. The check passed."],
    shared_pages,
  )
}

const bits_of_names: List<Text> = [
  "cart", "cart", "cart-id", "cartId", "Cart", "get", "-", "-", "_", " ", " cart-id ",
]

test "a shared page has the names that one helper with all its styles sees, and a script its own" (
  style: Style,
  in_page: Picks,
  in_script: Picks,
) with scenarios {
  set_time_limit(120s)
  in_empty_project(() => {
    said = "{each("cart to bag", "cart id to bag id")} anyway{each("", " everywhere")}"
    sharing = [built_in_helper(["*.\{js,html\}"], [style]), built_in_helper(["*.html"], [:kebab])]
    apart = [built_in_helper(["*.js"], [style]), built_in_helper(["*.html"], [style, :kebab])]
    var outcomes = List<((Int, Text), Text?, Text?)>()
    for languages in [sharing, apart] {
      write_file(config.file_name, json.encode(Config { helpers: languages, check: ["check"] }))
      write_file("a.html", picked(in_page, bits_of_names))
      write_file("b.js", picked(in_script, bits_of_names))
      outcomes.push((says(said), read_file("a.html"), read_file("b.js")))
    }

    expect outcomes[0] == outcomes[1]
  })
}

test "in a shared page, part of a name is no escape, and no reason to name a file" with scenarios {
  expect_run(
    "n to count",
    [("a.html", "n 5%n-th", "count 5%n-th"), ("b.html", "\u{0}n-1", "\u{0}n-1")],
    0,
    [
      "Renamed n to count, in 1 file. The check passed.",
      "I left n in 1 other name, first in n th on line 1 of a dot html.",
      "To include longer names, say everywhere after that rename.",
    ],
    shared_pages,
  )
}

test "an outside helper's kebab case joins names too, and its own edits are made as given"
    with scenarios {
  in_empty_project(() => {
    (outside, edits, after) = each(
      (`["kebab"]`, "", "cart-item basket"),
      (
        `["camel", "pascal"]`,
        `{"rename": 0, "file": "a.html", "start": 0, "from": "cart", "to": "basket"}`,
        "basket-item basket",
      ),
    )
    write_file(config.file_name, shared_pages.replace(outside, "{outside}, \"command\": [\"own\"]"))
    Exec.register("own", Script { steps: [:read_to_end, :stdout("\{\"edits\": [{edits}]\}")] })
    write_file("a.html", "cart-item cart")
    expect says("cart to basket").0 == 0 and read_file("a.html") == after
  })
}

test "a new name collides in a class name and in data, and a redo looks for an unmet spelling"
    with scenarios {
  in_empty_project(() => {
    write_file(config.file_name, shared_pages)
    page = "<p class=\"basket-item\">\n<img src=\"data:image/png;base64,AA+sale/AA==\">\n"
    write_file("a.js", "cart = order + price\n")
    write_file("a.html", page)
    expect says("cart to basket and order to sale and price to cost")
      == (
        1,
        """
          Renamed price to cost, in 1 file. The check passed.
          Skipped cart to basket, because the new name is already on line 1 of a dot html.
          Skipped order to sale, because the new name is already on line 2 of a dot html.
          To allow a name collision, say anyway after that rename.

          """,
      )
    expect read_file("a.js") == "cart = order + cost\n" and read_file("a.html") == page
    expect says("undo") == (0, "Restored 1 file.\n")

    write_file("b.js", "new Price()\n")
    expect says("redo")
      == (
        1,
        "I can't put the rename back, because b dot js has changed since.\nNothing was changed.\n",
      )
    expect read_file("a.js") == "cart = order + price\n" and read_file("b.js") == "new Price()\n"
  })
}
