// Text that people type, and phrases that the server and the page both write.

pub type Title = Text
  where not it.is_blank() and it.char_count() <= 100, "Give it a name of up to 100 characters."

pub type Note = Text where it.char_count() <= 2_000, "Keep this to 2,000 characters."

pub type Remark = Text
  where not it.is_blank() and it.char_count() <= 2_000,
    "Write something, in up to 2,000 characters."

pub fn listing(items: [Text], joining_word: Str) -> Text {
  last = items.last() else return ""
  if items.size == 1 { last } else { "{items[..items.size - 1].join(", ")} {joining_word} {last}" }
}

expect listing(["Roof"], "or") == "Roof"
expect listing(["Roof", "Music", "Children"], "or") == "Roof, Music or Children"
