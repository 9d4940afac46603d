import ./samples

fn found_in(text: Str, said: Str, own_styles: config.Styles) -> List<Relative> {
  helper = Helper { name: "code", files: ["*"], styles: own_styles, command: none }
  find([helper], samples.renames(said), Map.of_pairs([("a", samples.source(text, [0]))]))
}

fn listed(text: Str, said: Str, own_styles: config.Styles = [:snake, :pascal]) -> Text {
  found_in(text, said, own_styles).map(relative => relative.name.utf8_lossy()).join(" ")
}

test "a relative has the old words whole, and isn't a usual spelling" {
  expect listed("cart Cart CART _cart carts cartoon cart2 scart getCart getCart", "cart to bag")
    == "CART _cart carts getCart"
  expect listed("\u{0} get_cart", "cart to bag") == ""
}

test "a hyphen only makes a relative where there's kebab case" {
  text = "customer-id customer-id-label customer--id"
  expect listed(text, "customer id to owner") == ""
  expect listed(text, "customer id to owner", [:kebab]) == "customer-id-label"
}

test "words that are part of the new name don't count" {
  text = "get_shopping_cart shopping_carts cart_to_shopping_cart"
  expect listed(text, "cart to shopping cart") == "cart_to_shopping_cart"
  expect listed(text, "shopping cart to cart") == text
  expect listed("get_cart get_carts", "cart to carts") == "get_cart"
  expect listed("get_cart get_carts", "carts to cart") == "get_carts"
}

fn respelled(
  text: Str,
  said: Str,
  own_styles: config.Styles = [:snake, :pascal, :screaming],
) -> Text {
  found_in(text, said, own_styles)
    .map(relative => if relative.fate is :changes(spelling) { spelling.to } else { "stays" })
    .join(" ")
}

test "the old words change in the style that they stand in" {
  (name, expected) = each(
    ("cartTotal", "shoppingBagTotal"),
    ("__cart__", "__shopping_bag__"),
    ("Test_Cart", "Test_ShoppingBag"),
    ("get_cartTotal", "get_shoppingBagTotal"),
    ("cart_toCart_CART", "shopping_bag_toShoppingBag_SHOPPING_BAG"),
    ("cart_cartoon_carts", "shopping_bag_cartoon_carts"),
    ("all_carts", "stays"),
  )
  expect respelled(name, "cart to shopping bag everywhere") == expected
  expect respelled(name, "cart to shopping bag") == "stays"
}

test "of the styles that fit, the joint chooses, and then the helper" {
  expect respelled("getID MAX_ID _ID", "id to user url everywhere")
    == "getUserURL MAX_USER_URL _USER_URL"
  expect respelled("_cart my_cart cart__item", "cart to big bag everywhere", [:kebab])
    == "_big-bag my_big_bag big-bag__item"
}

test "old words that overlap change once, and those of mixed styles stay" {
  expect respelled("a_a_a A_a_a a__a", "a a to b everywhere") == "b_a A_b stays"
}
