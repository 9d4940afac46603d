import ./samples

test "a path is spoken with its file first, and no control characters" {
  expect file("cart.py") == "cart dot py"
  expect file("src/shop/.cart_view.js") == "dot cart_view dot js in src slash shop"
  expect not file("a\u{1b}[2J\nb").chars.any(c => c is '\u{1b}' | '\n')
}

test "a short list is read out, and a long one is counted" {
  expect of_run(samples.renames("a to b, c to d"), Blocks(), 1, [])
    == ["Renamed a to b, and c to d, in 1 file. The check passed."]
  expect of_run(samples.renames("a to b, c to d, e to f, g to h"), Blocks(), 2, [])
    == ["Renamed 4 names, in 2 files. The check passed."]
  expect files(["a", "b", "c"]) == "a, b, and c" and files(["a", "b", "c", "d"]) == "4 files"
}

test "each skipped rename has its reason" {
  blocks: Blocks = Map.of_pairs([(2, :not_found), (0, :collides(:name_in_use("x.py", 7)))])
  expect of_run(samples.renames("a to b, c to d, e to f"), blocks, 2, ["y.py"]) == [
    "Renamed c to d, in 2 files. The check passed.",
    "Skipped a to b, because the new name is already on line 7 of x dot py.",
    "Skipped e to f, because the old name wasn't found.",
    "To allow a name collision, say anyway after that rename.",
    "Look at y dot py, which changed during the check.",
  ]
}

test "however many files a run has to mention, its summary stays short" (
  unsettled: Set<Text>,
  not_text: List<Text>,
) {
  paths = unsettled.keys()
  sentences = of_run(samples.renames("a to b"), Blocks(), 1, paths, not_text)
  expect sentences.size <= 5

  expected: List<Text> = if paths.size > 3 and paths.min() is some(first) {
    ["Look at {paths.size} files that changed during the check, starting with {file(first)}."]
  } else {
    paths.map(path => "Look at {file(path)}, which changed during the check.")
  }

  expect sentences.filter(sentence => sentence.starts_with("Look at")) == expected
}

test "every other reason names its file" {
  expect why_blocked(:disputed("x.py")) == "overlapping edits disagree in x dot py"
  expect why_blocked(:garbled("x.py")) == "its edits would garble the name in x dot py"
  expect why_blocked(:refused("x.py")) == "a helper found a name collision in x dot py"
  expect why_blocked(:collides(:same_new_name("x.py")))
    == "another rename writes the same new name in x dot py"
  expect why_blocked(:collides(:spellings_merge("x.py")))
    == "two of its spellings would become one in x dot py"
}

test "an undo whose record is stuck names its files, and says to try again" {
  expect of_undo(Undone {
    left_alone: ["c"],
    stuck_record: Stuck { path: "record", reason: :denied },
  })
    == [
      "I left c alone, because it has changed since.",
      "I couldn't read or write record: access is denied.",
      "Say cancel to try again, or keep to leave things as they are.",
    ]
}

test "an undo names every file that it didn't restore" {
  expect of_undo(Undone {}) == []
  expect of_undo(Undone {
    restored: ["a", "b"],
    left_alone: ["c"],
    stuck: [Stuck { path: "d", reason: :denied }],
  })
    == [
      "Restored 2 files.",
      "I left c alone, because it has changed since.",
      "I couldn't restore d: access is denied.",
      "Say cancel to try again, or keep to leave things as they are.",
    ]
}
