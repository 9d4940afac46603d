// Longer names: counting them, and renaming them with "everywhere".
import exec { Script }
import json
import server/scenarios { CommandResult, read_file, run_command, start_command, wait, write_file }
import /src/main {
  cart, expect_run, in_empty_project, in_project, one_helper, renamed, says, settings, success,
  texts, three_languages,
}
import /src/protocol { RepliedEdit, Reply }

test "the relatives that a plain rename leaves are counted" with scenarios {
  expect_run(
    "customer id to client id",
    [
      (
        "shop.py",
        "customer_id = 7\ndef get_customer_id(): return \{\"customerId\": _customer_id\}\nget_customer_id()\n",
        "client_id = 7\ndef get_customer_id(): return \{\"customerId\": _customer_id\}\nget_customer_id()\n",
      ),
      (
        "shop.js",
        "setCustomerId(customerId, MAX_CUSTOMER_ID, byCustomerID)\nnew SafeWatcher()\n",
        "setCustomerId(clientId, MAX_CUSTOMER_ID, byCustomerID)\nnew SafeWatcher()\n",
      ),
      ("shop.css", ".customer-id-label \{\}\n", ".customer-id-label \{\}\n"),
    ],
    0,
    [
      "Renamed customer id to client id, in 2 files. The check passed.",
      "I left customer id in 7 other names, first in customer id label on line 1 of shop dot css.",
      "To include longer names, say everywhere after that rename.",
    ],
  )
}

test "relatives are counted even if the old name itself isn't found" with scenarios {
  expect_run(
    "customer id to client id everywhere and watcher to monitor",
    [
      (
        "shop.py",
        "customer_id = 7\ndef get_customer_id(): return \{\"customerId\": _customer_id\}\nget_customer_id()\n",
        "client_id = 7\ndef get_client_id(): return \{\"clientId\": _client_id\}\nget_client_id()\n",
      ),
      (
        "shop.js",
        "setCustomerId(customerId, MAX_CUSTOMER_ID, byCustomerID)\nnew SafeWatcher()\n",
        "setClientId(clientId, MAX_CLIENT_ID, byClientID)\nnew SafeWatcher()\n",
      ),
      ("shop.css", ".customer-id-label \{\}\n", ".client-id-label \{\}\n"),
    ],
    1,
    [
      "Renamed customer id to client id, in 3 files. The check passed.",
      "Skipped watcher to monitor, because the old name wasn't found.",
      "I left watcher in 1 other name, first in safe watcher on line 2 of shop dot js.",
      "To include longer names, say everywhere after that rename.",
    ],
  )
}

test "everywhere renames relatives in their own styles, and says that it left the plurals"
    with scenarios {
  expect_run(
    "cart to shopping bag everywhere",
    [
      (
        "a.py",
        "get_cart(_cart, cartTotal, MAX_CART)\nHTTPCart(cart_to_cart, Test_Cart)\ncartoon(cart2, all_carts, carts)\n",
        "get_shopping_bag(_shopping_bag, shoppingBagTotal, MAX_SHOPPING_BAG)\nHTTPShoppingBag(shopping_bag_to_shopping_bag, Test_ShoppingBag)\ncartoon(cart2, all_carts, carts)\n",
      ),
      (
        "b.js",
        "getCart(_cart, cart_total)\n",
        "getShoppingBag(_shoppingBag, shopping_bag_total)\n",
      ),
      ("c.css", ".cart-label \{\}\n", ".shopping-bag-label \{\}\n"),
    ],
    1,
    [
      "Renamed cart to shopping bag, in 3 files. The check passed.",
      "I left cart in 2 other names, first in all carts on line 3 of a dot py.",
    ],
  )
}

test "an exception spares the relatives with just its words" with scenarios {
  in_empty_project(() => {
    write_file(".spoken-rename.json", three_languages)
    write_file(
      "a.py",
      "cart = new_cart(get_shopping_cart())\nadd_to_cart(cart_horse, CartHorse, cart_horse_id)\n",
    )
    write_file("b.js", "addToCart(cartHorse)\n")
    said = "Cart to shopping cart everywhere, except cart horse, except add literal to cart.\ngo\n"
    result = run_command("", input: said)
    expect (result.exit_code, result.stdout)
      == (0, "Renamed cart to shopping cart, in 1 file. The check passed.\n")
    expect read_file("a.py")
      == "shopping_cart = new_shopping_cart(get_shopping_cart())\nadd_to_cart(cart_horse, CartHorse, shopping_cart_horse_id)\n"
    expect read_file("b.js") == "addToCart(cartHorse)\n"
  })
}

test "a relative can skip its rename for each reason" with scenarios {
  kept = "cart = get_cart()\nget_basket()\nuser = user_order = order\nprint(\"a\\nTotal\")\nprice = net_price\n"
  expect_run(
    [
      "cart to basket everywhere",
      "user to client everywhere",
      "order to sale everywhere",
      "n to count everywhere",
      "price to cost everywhere except nut price",
      "width to size everywhere",
    ].join(" and "),
    [("a.py", "{kept}max_width = 1\n", "{kept}max_size = 1\n")],
    1,
    [
      "Renamed width to size, in 1 file. The check passed.",
      "Skipped cart to basket, because the new name is already on line 2 of a dot py.",
      "Skipped user to client, because overlapping edits disagree in a dot py.",
      "Skipped order to sale, because overlapping edits disagree in a dot py.",
      "Skipped n to count, because it may be an escape on line 4 of a dot py.",
      "Skipped price to cost, because nut price wasn't found.",
      "To allow a name collision, say anyway after that rename.",
    ],
  )
}

test "relatives can trade places, or take a used name after anyway" with scenarios {
  expect_run(
    "cart to basket anyway everywhere and left to right everywhere and right to left everywhere",
    [
      (
        "a.py",
        "basket = get_cart() or get_basket()\nleft_edge = right_edge - padLeft\n",
        "basket = get_basket() or get_basket()\nright_edge = left_edge - padRight\n",
      ),
    ],
    0,
    ["Renamed cart to basket, left to right, and right to left, in 1 file. The check passed."],
  )
}

test "everywhere and except can be words of a name" with scenarios {
  expect_run(
    "search all to search literal everywhere and on error to on except",
    [("a.py", "search_all(on_error)\n", "search_everywhere(on_except)\n")],
    0,
    [
      "Renamed search all to search everywhere, and on error to on except, in 1 file. The check passed.",
    ],
  )
}

test "a helper is asked about relatives, including one that's typed meanwhile" with scenarios {
  in_project(() => {
    write_file("web/c.js", "getCartId()")
    process = start_command("{cart} everywhere")
    wait(3s)
    write_file("b.py", "old_cart_id = cart_id")
    expect process.wait_for_exit(1m) == 0 and process.stdout() == success
    expect texts() == [renamed[0], "old_basket_id = basket_id", "getBasketId()"]
  })
}

test "a file that isn't text is mentioned if it has a relative that changes" with scenarios {
  expect_run(
    "cart to bag everywhere",
    [
      ("a.py", "get_cart", "get_bag"),
      ("b.py", "\u{0}get_cart", "\u{0}get_cart"),
      ("c.py", "\u{0}my_cart", "\u{0}my_cart"),
    ],
    1,
    [
      "Renamed cart to bag, in 1 file. The check passed.",
      "I only rename in text, so I left b dot py alone.",
    ],
  )
}

test "a relative that a helper leaves in a comment is spoken of, however its edits are cut"
    with scenarios {
  in_empty_project(() => {
    write_file(".spoken-rename.json", settings.replace(`["snake"]`, `["snake", "pascal"]`))
    before = "cart = get_cart(CartView)\n# see get_cart\n"
    after = "basket = get_basket(BasketView)\n# see get_cart\n"
    write_file("a.py", before)
    cuts: List<(Size, Text, Text)> = match each("names", "words", "file") {
      "names" => [
        (0, "cart", "basket"),
        (7, "get_cart", "get_basket"),
        (16, "CartView", "BasketView"),
      ]
      "words" => [(0, "cart", "basket"), (11, "cart", "basket"), (16, "Cart", "Basket")]
      else => [(0, before, after)]
    }

    reply = Reply {
      edits: cuts.map(((start, from, to)) => RepliedEdit {
        rename: 0,
        file: "a.py",
        start,
        from,
        to,
      }),
    }

    Exec.register("python-helper", Script { steps: [:read_to_end, :stdout(json.encode(reply))] })
    expect run_command("cart to basket everywhere") == CommandResult {
      exit_code: 1,
      stdout: """
        Renamed cart to basket, in 1 file. The check passed.
        I left cart in 1 other name, first in get cart on line 2 of a dot py.

        """,
      stderr: "Asking.\nChecking.\nLeft cart in get_cart, first on line 2 of a.py\n",
    }

    expect read_file("a.py") == after
  })
}

test "a relative that changes is only left if it keeps the old words" with scenarios {
  expect_run(
    "order to sale, cart to bag everywhere, my order to mine",
    [("a.py", "my_order cart_of_carts\ncart_order", "mine bag_of_carts\nbag_order")],
    1,
    [
      "Renamed cart to bag, and my order to mine, in 1 file. The check passed.",
      "Skipped order to sale, because the old name wasn't found.",
      "I left order in 1 other name, first in cart order on line 2 of a dot py.",
      "I left cart in 1 other name, first in cart of carts on line 1 of a dot py.",
      "To include longer names, say everywhere after that rename.",
    ],
  )
}

test "a plural that has its own rename isn't left" with scenarios {
  expect_run(
    "cart to bag everywhere, carts to bags everywhere",
    [("a.py", "carts = all_carts(my_cart)", "bags = all_bags(my_bag)")],
    0,
    ["Renamed cart to bag, and carts to bags, in 1 file. The check passed."],
  )
}

test "relatives that aren't UTF-8 stay, and are counted" with scenarios {
  in_project(() => {
    text = concat(["caf", [0xe9], "-cart-id caf", [0xe8], "-cart-id"])
    write_file("d.css", text)
    expect says("{cart} everywhere")
      == (
        1,
        "{success}I left cart id in 2 other names, first in caf\u{fffd} cart id on line 1 of d dot css.\n",
      )
    expect scenarios.read_file_bytes("d.css") == text
  })
}

fn go_only() -> Text { one_helper(["*.go"], [:go_camel, :go_pascal]) }

test "an initialism's plural is left and counted, and has no word I in it" with scenarios {
  expect_run(
    "user id to account id everywhere and i to index everywhere",
    [
      (
        "a.go",
        "for i := range userIDs \{ getUserIDs(userID) \}\n",
        "for index := range userIDs \{ getUserIDs(accountID) \}\n",
      ),
    ],
    1,
    [
      "Renamed user id to account id, and i to index, in 1 file. The check passed.",
      "I left user id in 2 other names, first in user ids on line 1 of a dot go.",
    ],
    go_only(),
  )
}

test "an initialism's plural has its own rename, as Go writes it" with scenarios {
  expect_run(
    "user ids to account ids everywhere and url to link everywhere",
    [
      (
        "a.go",
        "userIDs = getUserIDs(userID, URLIsValid, imageURLs)\nUserIDsByName(userIds)\n",
        "accountIDs = getAccountIDs(userID, LinkIsValid, imageURLs)\nAccountIDsByName(accountIds)\n",
      ),
    ],
    1,
    [
      "Renamed user ids to account ids, and url to link, in 1 file. The check passed.",
      "I left url in 1 other name, first in image urls on line 1 of a dot go.",
    ],
    go_only(),
  )
}
