const valid = `{"helpers":[{"name":"web","files":["*.js"],"styles":["camel"]}],"check":["make"]}`

test "a helper needs no command" {
  expect parse(valid) == Config {
    helpers: [Helper { name: "web", files: ["*.js"], styles: [:camel], command: none }],
    check: ["make"],
  }
}

test "a mistake is refused, and not ignored" {
  (good, bad) = each(
    (`["make"]`, "[]"),
    (`["camel"]`, "[]"),
    ("camel", "caramel"),
    ("*.js", "web/"),
    (`"name"`, `"comand":["x"],"name"`),
  )
  expect parse(valid.replace(good, bad)) fails json.Error { .. }
}
