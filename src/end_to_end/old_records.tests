// Undo records that an earlier release saved, before a record had a version.
//
// That release renamed `cart`, canceled it and redid it, which left `in_place`. Then b.py was
// edited, and a second cancel left `canceled`. A second redo was killed in its check, and left
// `redoing`.
import file_details
import system
import server/scenarios { main_host, read_file, write_file }
import /src/main {
  in_project, nothing_to_redo, originals, paths, redo_success, renamed, says, texts,
}

const in_place: [u8] = embed "old_records/in_place"
const canceled: [u8] = embed "old_records/canceled"
const redoing: [u8] = embed "old_records/redoing"

// In seconds: just before the first cancel, and between that and the first redo.
const while_in_place = 1_799_428_522
const while_canceled = 1_799_428_526

const edited_b = "basket_id = 2"

fn write_files(contents: [Text?]) {
  for at, path in paths { write_file(path, contents[at] else "") }
}

fn write_dated(path: Str, text: Str, seconds: Int) {
  write_file(path, text)
  time = system.FileTime.from_seconds(seconds)
  main_host().run_function(() => {
    file_details.set_times("./{path}", time, time) catch _ { panic("it's there") }
  })
}

test "an old record of a rename that's in place can be canceled, and then redone" with scenarios {
  in_project(() => {
    write_files(renamed)
    write_file(".spoken-rename/finished", in_place)
    expect says("redo") == (0, nothing_to_redo)
    expect says("cancel") == (0, "Restored 3 files.\n") and texts() == originals
    expect says("redo") == (0, redo_success) and texts() == renamed
  })
}

test "an old record of a cancel, or of a redo that was killed, keeps the file that was left alone"
    with scenarios {
  in_project(() => {
    if each(false, true) {
      write_files([renamed[0], edited_b, renamed[2]])
      write_file(".spoken-rename/earlier", canceled)
      write_file(".spoken-rename/unfinished", redoing)
      expect says("redo").1.starts_with("The last rename was interrupted.")
      expect says("cancel") == (0, "Restored 2 files.\n")
    } else {
      write_file("b.py", edited_b)
      write_file(".spoken-rename/finished", canceled)
    }

    expect says("redo") == (0, "Put the rename back, in 2 files. The check passed.\n")
    expect texts() == [renamed[0], edited_b, renamed[2]]
    write_file("b.py", renamed[1] else "")
    expect says("cancel") == (0, "Restored 3 files.\n") and texts() == originals
  })
}

test "an old record still tells a redo when a file was saved" with scenarios {
  in_project(() => {
    write_file(".spoken-rename/finished", canceled)
    skipped = "I can't put the rename back, because the new name is already on line 1 of d dot py."
    write_file("d.py", "basket_id")
    expect says("redo").1.starts_with(skipped)
    write_dated("d.py", "basket_id", while_canceled)
    expect says("redo").1.starts_with(skipped)
    write_dated("d.py", "basket_id", while_in_place)
    expect says("redo") == (0, redo_success) and read_file("d.py") == "basket_id"
  })
}
