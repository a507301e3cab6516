test "a file's name loses its folders, its last extension and its underscores" {
  (file, name) = each(
    ("smith2019.md", "smith2019"),
    ("papers/Lee_et_al.2021.md", "Lee et al.2021"),
    ("v1.2/to_read/log.md.TXT", "log.md"),
    ("_lab__log \n 2_.markdown", "lab log 2"),
    ("Schro\u{308}dinger.md", "Schrödinger"),
    ("++.md", "++"),
    ("_.md", ""),
  )
  expect name_of(file) == name
}
