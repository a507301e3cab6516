// Reads a folder of notes.
import io
import ./cards { Drawn, Warning, keeps_its_secret }

const extensions = [".md", ".markdown", ".txt"]

pub fn is_note_name(name: Str) -> Bool {
  extensions.any(extension => name.lower_ascii().ends_with(extension))
}

// Hidden folders such as .git and .trash hold old copies, and hidden files are editors' own.
fn is_hidden(path: Str) -> Bool { path.starts_with(".") or path.contains("/.") }

// Fails if any note can't be read, since skipping it would retire its cards.
pub fn draw_cards(path: Path) -> Drawn {
  claim if succeeds {
    every card in result.cards { keeps_its_secret(card) }
  }

  folder = io.Folder.open_to_read(path)
  var drawn = Drawn {}
  for entry in folder.walk(enter: below => not is_hidden(below)) {
    if is_hidden(entry.name) { continue }
    if entry.stat.kind is :link {
      drawn.warnings.push(Warning {
        file: entry.name,
        line: none,
        message: "this is a link, so it isn't read",
      })
    } else if entry.stat.kind is :file and is_note_name(entry.name) {
      drawn.add_note(entry.name, folder.read_text(entry.name))
    }
  }

  drawn
}
