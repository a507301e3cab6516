// Works out a note's name, which stands in for a top heading in its cards' context.
import ./tokens { tidy }

pub fn name_of(file: Str) -> Text {
  base = file.cut_last('/').1 else file
  stem = base[..base.find_last('.') else base.size]
  tidy(stem.replace("_", " "))
}
