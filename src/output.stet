// Saves a year's files. The folder is replaced whole, so that its cards and lists always match.
import file_trees
import io
import system
import ./book { Book }
import ./mistakes { Mistake }
import ./questions
import ./work

table OutputFile | file_name: Str {
  cards          | "cards.html"
  lists          | "lists.html"
  work           | "work.html"
  questions      | "questions.txt"
}

fn OutputFile.contents(self, year: Book) -> Text {
  match self {
    :cards => year.cards_document().text()
    :lists => year.lists_document().text()
    :work => work.document(year).text()
    :questions => questions.for_office(year.families).join("")
  }
}

pub fn save(folder: Path, year: Book) {
  // Making the pages takes a while, so what's in the folder is looked at after the last of them.
  claim if succeeds {
    after file_trees.TreeWriter.add_file(_, _, _, _) returned _ {
      check_is_replaceable(folder) returned _
    }
  }

  check_is_replaceable(folder)
  options = system.TreeOptions {
    max_total_bytes: Size.largest(),
    mode: 0o666,
    replace_target: true,
  }

  file_trees.save_tree_with(folder, options, tree => {
    for file in OutputFile.all {
      contents = file.contents(year)
      if not contents.is_empty() { tree.add_file(file.file_name, fill: add => add(contents)) }
    }

    check_is_replaceable(folder)
  })
}

// Replacing a folder removes all that's in it, so it may only have an earlier run's files.
fn check_is_replaceable(folder: Path) {
  entries = io.list(folder) catch io.Error { reason: :missing, .. } { return }
  for entry in entries {
    if entry.stat.kind is not :file or OutputFile.all.all(file => file.file_name != entry.name) {
      fail Mistake {
        message: "the output folder isn't replaced, since it has '{entry.name}' in it",
      }
    }
  }
}
