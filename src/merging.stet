// How the list's ideas and both people's become one form, on which nothing shows who wrote what.
import unicode
import ../share/ideas { Detail, Idea, Title }

// Sorting these puts the titles in alphabetical order, and the one to keep first among its equals.
data Entry { letters: Text, title_key: Text, brevity: Int, title: Title, detail: Detail }

Entry is Ordered

fn Entry.new(idea: Idea) -> Entry {
  title_key = unicode.name_key(idea.title)
  Entry {
    letters: without_accents(title_key),
    title_key,
    brevity: -idea.detail.char_count(),
    title: idea.title,
    detail: idea.detail,
  }
}

// By code points alone, Éclairs would come after Zoo.
fn without_accents(text: Str) -> Text {
  unicode.split_where(unicode.nfd(text), c => c is '\u{300}'..='\u{36f}').join("")
}

// The ideas get new ids, since their old ones could show where they came from.
pub fn merged(offered: [Idea]) -> List<Idea> {
  var entries = offered.map(idea => Entry(idea))
  entries.sort()
  entries.dedup_by(entry => entry.title_key)
  List.filled_by(entries.size, id => Idea {
    id,
    title: entries[id].title,
    detail: entries[id].detail,
  })
}
