// How the list's ideas and both people's become one form, on which nothing shows who wrote what.
import unicode
import ../share/ideas { Detail, Idea, Title, have_own_titles }

// The ideas get new ids, since their old ones could show where they came from.
pub fn merged(offered: [Idea]) -> List<Idea> {
  claim have_own_titles(result)
  claim every idea in offered {
    any kept in result { stands_for(kept, idea) }
  }

  claim every kept in result { is_among(kept, offered) }
  claim every i in 0..result.size { result[i].id == i }
  claim every j in 0..result.size {
    every i in 0..j { heading_of(result[i].title) < heading_of(result[j].title) }
  }

  kept = first_of_each(offered.map(idea => Entry(idea)))
  List.filled_by(kept.size, id => Idea { id, title: kept[id].title, detail: kept[id].detail })
}

// Sorting these puts the titles in alphabetical order, and the one to keep first among its equals.
data Entry { heading: Heading, brevity: Int, title: Title, detail: Detail }

Entry is Ordered

fn Entry.new(idea: Idea) -> Entry {
  Idea { title, detail, id: _ } = idea
  Entry { heading: heading_of(title), brevity: -detail.char_count(), title, detail }
}

data Heading { letters: Text, title_key: Text }

Heading is Ordered

fn heading_of(title: Str) -> Heading {
  title_key = unicode.name_key(title)
  Heading { letters: without_accents(title_key), title_key }
}

// By code points alone, Éclairs would come after Zoo.
fn without_accents(text: Str) -> Text {
  unicode.split_where(unicode.nfd(text), c => c is '\u{300}'..='\u{36f}').join("")
}

fn first_of_each(entries: [Entry]) -> List<Entry> {
  claim every kept in result { entries.has(kept) }
  claim every entry in entries {
    any kept in result { kept.heading == entry.heading and kept <= entry }
  }

  claim every j in 0..result.size {
    every i in 0..j { result[i].heading < result[j].heading }
  }

  sorted = entries.sorted()
  var firsts = List<Entry>()
  for done, entry in sorted {
    invariant every kept in firsts { sorted[..done].has(kept) }
    invariant every seen in sorted[..done] {
      any kept in firsts { kept.heading == seen.heading and kept <= seen }
    }

    invariant every j in 0..firsts.size {
      every i in 0..j { firsts[i].heading < firsts[j].heading }
    }

    if firsts.is_empty() or firsts[firsts.size - 1].heading != entry.heading { firsts.push(entry) }
  }

  firsts
}

pub spec fn is_among(idea: Idea, ideas: [Idea]) -> Bool {
  any other in ideas { other.title == idea.title and other.detail == idea.detail }
}

// They have the same title, and `kept` has the longer detail, or wins the tie.
spec fn stands_for(kept: Idea, idea: Idea) -> Bool {
  (length, other_length) = (kept.detail.char_count(), idea.detail.char_count())
  unicode.name_key(kept.title) == unicode.name_key(idea.title)
    and length >= other_length
    and (length > other_length or (kept.title, kept.detail) <= (idea.title, idea.detail))
}

// The harm that must never happen: the form shows who offered an idea, or that two people did.
pub proof fn the_form_hides_its_sources(offered: [Idea], other: [Idea]) {
  require every idea in offered { is_among(idea, other) }
  require every idea in other { is_among(idea, offered) }
  claim merged(offered) == merged(other)

  same_entries_same_firsts(offered.map(idea => Entry(idea)), other.map(idea => Entry(idea)))
}

proof fn same_entries_same_firsts(entries: [Entry], others: [Entry]) {
  require every entry in entries { others.has(entry) }
  require every entry in others { entries.has(entry) }
  claim identical(first_of_each(entries), first_of_each(others))

  (firsts, other_firsts) = (first_of_each(entries), first_of_each(others))
  prove every entry in firsts { other_firsts.has(entry) }
  prove every entry in other_firsts { firsts.has(entry) }
  same_members_sorted(firsts, other_firsts, (one, other) => one.heading < other.heading)
}
