// How people's names are compared.
import unicode

// Two names have the same key if they differ only in case, in spacing or in characters that aren't
// drawn. Letters of different alphabets that look alike still count as different.
pub fn key(name: Str) -> Text {
  visible = unicode.split_where(name, unicode.is_default_ignorable).join("")
  unicode.name_key(unicode.words(visible).join(" "))
}
