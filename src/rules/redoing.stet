// What the claims mean by an old name that a redo would leave behind.
part of redoing

// The rename replaced this spelling somewhere, or would have in this helper's files.
spec fn is_old_name(name: Text, passed: Passed, helper: Helper) -> Bool {
  passed.old_names.has(name) or any rename in passed.renames {
    any spelling in styles.spellings(rename, helper.styles) { spelling.from == name }
  }
}

spec fn are_listed(old_names: [Names], passed: Passed, helpers: [Helper]) -> Bool {
  old_names.size == helpers.size and every at, helper in helpers {
    every name: Text {
      if is_old_name(name, passed, helper) { old_names[at].has(name.bytes) }
    }
  }
}

spec fn has_old_name(source: Source, passed: Passed, helpers: [Helper]) -> Bool {
  any at in source.helpers {
    helpers.get(at) is some(helper) and any name: Text {
      is_old_name(name, passed, helper) and any start: Size {
        styles.stands_at(source.bytes, name, start, searches.hyphens_for(source, at, helpers))
          and encoded.is_outside_data(source.bytes, start, name.size)
      }
    }
  }
}

// No file that was saved after the cancel has an old name, unless it's one of the rename's.
pub spec fn leaves_no_old_name(
  helpers: [Helper],
  canceled: CanceledRename,
  sources: Sources,
) -> Bool {
  opaque

  every path, source in sources {
    if source.stat.modified.moment() >= canceled.canceled_at
        and has_old_name(source, canceled.passed, helpers) {
      any change in canceled.restored + canceled.left_alone { change.path == path }
    }
  }
}
