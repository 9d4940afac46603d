test "a name parts at underscores, hyphens and capitals" {
  (name, spoken) = each(
    ("__get__cart_", "get cart"),
    ("cart-label", "cart label"),
    ("MAX_CART", "max cart"),
    ("byCustomerID", "by customer id"),
    ("HTTPCart", "http cart"),
    ("getUserIDs", "get user ids"),
    ("URLIsValid", "url is valid"),
    ("IDsafe", "i dsafe"),
    ("PIDs", "pi ds"),
    ("HTTPAs", "http as"),
    ("utf8Cart2", "utf8 cart2"),
    ("getX2Y", "get x2 y"),
    ("größeÜber", "größe über"),
    ("cafe\u{301}Cart", "cafe\u{301} cart"),
    ("AE\u{301}tat", "a e\u{301}tat"),
    ("_", ""),
  )
  expect Words(name).spoken() == spoken
}

test "any text's words are all of it but its separators" (name: Text) {
  expect Words(name).spans.map(span => name[span.start..span.end]).join("")
    == name.replace("_", "").replace("-", "")
}

test "only the last word may have an added s" {
  expect Words(each("allUserIds", "ALL_USER_IDS", "all_user_id")).has_at(1, ["user", "id"])
  expect not Words(each("allUsersId", "all_user_idss", "all_user")).has_at(1, ["user", "id"])
  expect Words("MAX_GRÖSSE").are(["max", "größe"]) and not Words("user_ids").are(["user", "id"])
}
