import ./config { Helper }
import ./helpers { Answer, AskedRename, Question }
import ./project { Sources }
import ./samples
import ./styles

const python = Helper {
  name: "python",
  files: ["*.py"],
  styles: [:snake, :pascal, :camel],
  command: none,
}

const web = Helper { name: "web", files: ["*.js"], styles: [:camel], command: none }

// What the built-in helpers answer. A .vue file belongs to both.
fn answers_for(said: Str, files: [(Str, Str)]) -> Answers {
  var answers = Answers()
  for (path, text) in files {
    handlers: List<Size> = if path.ends_with(".py") {
      [0]
    } else if path.ends_with(".js") {
      [1]
    } else {
      [0, 1]
    }

    var answer = Answer { source: samples.source(text, handlers) }
    for at in handlers {
      helper = [python, web][at]
      for id, rename in samples.renames(said) {
        for spelling in styles.spellings(rename, helper.styles) {
          for start in styles.find_name(text, spelling.from, helper.styles) {
            answer.edits.push(Edit { rename: id, start, from: spelling.from, to: spelling.to })
          }
        }
      }
    }

    answers[path] = answer
  }

  answers
}

fn planned(said: Str, files: [(Str, Str)]) -> Plan {
  make(samples.renames(said), answers_for(said, files))
}

fn Plan.texts(self) -> List<Text> {
  @changes.map(change => "{change.path}: {change.after.utf8_lossy()}")
}

test "each file gets its own language's spellings, once" {
  plan = planned("cart id to basket id", [
    ("b.py", "cart_id CartId"),
    ("a.vue", "cartId"),
    ("c.js", "cart_id"),
  ])
  expect plan.blocks.is_empty()
  expect plan.texts() == ["a.vue: basketId", "b.py: basket_id BasketId"]
}

test "a dispute in one file blocks that rename in every file, and no other rename" {
  plan = planned("user to account holder, cart to basket", [
    ("a.py", "user cart"),
    ("a.vue", "user cart"),
  ])
  expect plan.blocks == Map.of_pairs([(0, :disputed("a.vue"))])
  expect plan.texts() == ["a.py: user basket", "a.vue: user basket"]
}

test "a helper's refusal blocks the rename, even after anyway" {
  said = "cart to basket anyway"
  var answers = answers_for(said, [("a.py", "cart"), ("a.js", "")])
  answers["a.js"].collisions.push(0)
  expect make(samples.renames(said), answers)
    == Plan { blocks: Map.of_pairs([(0, :refused("a.js"))]), changes: [] }
}

test "a name that's nowhere is reported" {
  expect planned("card to basket", [("a.py", "cart")]).blocks == Map.of_pairs([(0, :not_found)])
}

test "two names can trade places" {
  expect planned("left to right, right to left", [("a.py", "left < right")]).texts()
    == ["a.py: right < left"]
}
