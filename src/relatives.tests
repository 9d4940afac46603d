import ./samples

fn found_in(text: Str, said: Str, naming: config.Styles) -> List<Relative> {
  helper = Helper { name: "code", files: ["*"], styles: naming, command: none }
  find([helper], samples.renames(said), Map.of_pairs([("a", samples.source(text, [0]))]))
}

fn listed(text: Str, said: Str, naming: config.Styles = [:snake, :pascal]) -> Text {
  found_in(text, said, naming).map(relative => relative.name.utf8_lossy()).join(" ")
}

test "a relative has the old words whole, and isn't a usual spelling" {
  expect listed("cart Cart CART _cart carts cartoon cart2 scart getCart getCart", "cart to bag")
    == "CART _cart carts getCart"
  expect listed("\u{0} get_cart", "cart to bag") == ""
}

test "a hyphen only makes a relative where there's kebab case" {
  text = "customer-id customer-id-label customer--id"
  expect listed(text, "customer id to owner") == ""
  expect listed(text, "customer id to owner", [:kebab]) == "customer-id-label"
}

test "words that are part of the new name don't count" {
  text = "get_shopping_cart shopping_carts cart_to_shopping_cart"
  expect listed(text, "cart to shopping cart") == "cart_to_shopping_cart"
  expect listed(text, "shopping cart to cart") == text
  expect listed("get_cart get_carts", "cart to carts") == "get_cart"
  expect listed("get_cart get_carts", "carts to cart") == "get_carts"
}
