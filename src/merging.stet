// How the list's ideas and both people's become one form, on which nothing shows who wrote what.
import unicode
import ../share/ideas { Detail, Idea, Title, have_own_titles, title_key }

// The ideas get new ids, since their old ones could show where they came from.
pub fn merged(offered: [Idea]) -> List<Idea> {
  claim is_form_of(result, offered)

  kept = first_of_each(offered.map(idea => Entry(idea)))
  List.filled_by(kept.size, id => Idea { id, title: kept[id].title, detail: kept[id].detail })
}

// Sorting these puts the titles in alphabetical order, and the one to keep first among its equals.
data Entry { heading: Heading, brevity: Int, title: Title, detail: Detail }

Entry is Ordered

fn Entry.new(idea: Idea) -> Entry {
  Idea { title, detail, id: _ } = idea
  Entry { heading: heading_of(title), brevity: -detail.char_count(), title, detail }
}

data Heading { letters: Text, key: Text }

Heading is Ordered

fn heading_of(title: Str) -> Heading {
  key = title_key(title)
  Heading { letters: without_accents(key), key }
}

// By code points alone, Éclairs would come after Zoo.
fn without_accents(text: Str) -> Text {
  unicode.split_where(unicode.nfd(text), c => c is '\u{300}'..='\u{36f}').join("")
}

fn first_of_each(entries: [Entry]) -> List<Entry> {
  claim every kept in result { entries.has(kept) }
  claim every entry in entries {
    any kept in result { kept.heading == entry.heading and kept <= entry }
  }

  claim every j in 0..result.size {
    every i in 0..j { result[i].heading < result[j].heading }
  }

  sorted = entries.sorted()
  var firsts = List<Entry>()
  for done, entry in sorted {
    invariant every kept in firsts { sorted[..done].has(kept) }
    invariant every seen in sorted[..done] {
      any kept in firsts { kept.heading == seen.heading and kept <= seen }
    }

    invariant every j in 0..firsts.size {
      every i in 0..j { firsts[i].heading < firsts[j].heading }
    }

    if firsts.is_empty() or firsts[firsts.size - 1].heading != entry.heading { firsts.push(entry) }
  }

  firsts
}

// ## What a form is

// It has each title that was offered once, in order, and nothing else.
pub spec fn is_form_of(form: [Idea], offered: [Idea]) -> Bool {
  opaque
  have_own_titles(form)
    and (every idea in offered {
      any kept in form { stands_for(kept, idea) }
    })
    and (every kept in form { is_among(kept, offered) })
    and (every i in 0..form.size { form[i].id == i })
    and every j in 0..form.size {
      every i in 0..j { heading_of(form[i].title) < heading_of(form[j].title) }
    }
}

spec fn is_among(idea: Idea, ideas: [Idea]) -> Bool {
  any other in ideas { other.title == idea.title and other.detail == idea.detail }
}

// They have the same title, and `kept` has the longer detail, or wins the tie.
spec fn stands_for(kept: Idea, idea: Idea) -> Bool {
  (length, other_length) = (kept.detail.char_count(), idea.detail.char_count())
  title_key(kept.title) == title_key(idea.title)
    and length >= other_length
    and (length > other_length or (kept.title, kept.detail) <= (idea.title, idea.detail))
}

// The harm that must never happen: the form shows who offered an idea, or that two people did.
pub proof fn the_form_hides_its_sources(
  form: [Idea],
  offered: [Idea],
  other_form: [Idea],
  other: [Idea],
) {
  require is_form_of(form, offered) and is_form_of(other_form, other)
  require every idea in offered { is_among(idea, other) }
  require every idea in other { is_among(idea, offered) }
  claim form == other_form

  same_ideas_are_kept(form, offered, other_form, other)
  same_ideas_are_kept(other_form, other, form, offered)
  words = form.map(idea => (idea.title, idea.detail))
  other_words = other_form.map(idea => (idea.title, idea.detail))
  prove every wording in words { other_words.has(wording) }
  prove every wording in other_words { words.has(wording) }
  same_members_sorted(words, other_words, (one, next) => heading_of(one.0) < heading_of(next.0))
}

proof fn same_ideas_are_kept(form: [Idea], offered: [Idea], other_form: [Idea], other: [Idea]) {
  require is_form_of(form, offered) and is_form_of(other_form, other)
  require every idea in offered { is_among(idea, other) }
  require every idea in other { is_among(idea, offered) }
  claim every kept in form { is_among(kept, other_form) }
}
