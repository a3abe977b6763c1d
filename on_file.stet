// What the names on file say about a lookup's guesses. A guess's namesakes are the names on file
// that are like it (`spelling.likeness`). Documents often write a name in capitals, so its
// namesakes speak for it.

part proofs/on_file

import ./grammar { Role }
import ./inflection { inflect }
import ./names { Name }
import ./rulebook { Rulebook }
import ./spelling { likeness, tidy }

// Returns the guesses for `form` that may be suggested beside the names on file.
pub fn allowed_guesses(
  book: Rulebook,
  guesses: Set<Text>,
  on_file: [Name],
  role: Role,
  form: Str,
) -> List<Name> {
  claim every name: Name {
    result.has(name)
      == (guesses.has(name.text)
        and is_new(name, on_file)
        and suits_namesakes(book, name, on_file, role, form))
  }

  names = guesses.map(text => Name { text })
  if on_file.is_empty() or names.is_empty() { return names }

  namesakes = namesakes_of(names, on_file)
  prove every name in names {
    namesakes_decide(book, name, namesakes[likeness(name.text)], on_file, role, form)
  } by {
    only_namesakes_matter(book, name, namesakes[likeness(name.text)], on_file, role, form)
  }

  names.filter(name => is_allowed_by(book, name, namesakes[likeness(name.text)], role, form))
}

// Lists the namesakes of each of `names`, under its likeness.
fn namesakes_of(names: [Name], on_file: [Name]) -> Map<List<Char>, List<read Name>> {
  from on_file

  claim every name in names { result.has(likeness(name.text)) }
  claim are_grouped(result, on_file)

  var groups = Map.of(names, name => (likeness(name.text), List<read Name>()))
  for at, filed in on_file {
    invariant are_grouped(groups, on_file[..at])

    if edit groups.get(likeness(filed.text)) is some(group) { group.push(filed) }
  }

  groups
}

fn is_allowed_by(
  book: Rulebook,
  guess: Name,
  namesakes: [read Name],
  role: Role,
  form: Str,
) -> Bool {
  claim result == allows(book, guess, namesakes, role, form)

  if namesakes.is_empty() { return true }

  // A namesake with the very same text is tried in the guess's place. `inflect` tidies a name, so
  // stray spaces don't make it someone else's.
  text = tidy(guess.text)
  if namesakes.any(filed => tidy(filed.text) == text) { return false }

  // Otherwise, one of them has to take the form too.
  wanted = likeness(form)
  namesakes.any(filed => inflect(book, filed, role).forms.any(own => likeness(own.form) == wanted))
}

// The name has no records, and its text differs from all those on file.
pub spec fn is_new(name: Name, on_file: [Name]) -> Bool {
  opaque

  name.recorded.is_empty() and every filed in on_file { tidy(filed.text) != tidy(name.text) }
}

// If the name has namesakes, one of them takes a form like this one.
pub spec fn suits_namesakes(
  book: Rulebook,
  name: Name,
  on_file: [Name],
  role: Role,
  form: Str,
) -> Bool {
  opaque

  if any filed in on_file { are_alike(filed.text, name.text) } {
    any filed in on_file {
      are_alike(filed.text, name.text) and takes_form_like(book, filed, role, form)
    }
  } else {
    true
  }
}

spec fn takes_form_like(book: Rulebook, name: Name, role: Role, form: Str) -> Bool {
  any own in inflect(book, name, role).forms { are_alike(own.form, form) }
}

spec fn are_alike(one: Str, other: Str) -> Bool { likeness(one) == likeness(other) }
