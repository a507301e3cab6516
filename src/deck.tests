const saved = """
  \{
    "cards": [
      \{
        "id": 1,
        "retired": false,
        "relearn": true,
        "card": \{
          "kind": "question",
          "context": "Cells",
          "question": "Why?",
          "answer": "Because",
          "place": \{
            "file": "a.md",
            "parents": [
              "Cells"
            ]
          },
          "line": 2
        }
      }
    ]
  }

  """

test "a saved deck reads back the same" { expect decode(saved).encode() == saved.bytes }

test "what isn't a deck is refused" {
  text = each("", `{}`, "# Notes", saved.first_bytes(90), saved.replace(`"id": 1`, `"id": 2`))
  expect decode(text) fails NotADeck { .. }
}
