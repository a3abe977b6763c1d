// Finds the names that an inflected form can have come from. The rules are run backward to make
// guesses, and a guess is only kept if inflecting it gives the form again.

import ./combinations { Limit, TooManyCombinations, word_combinations }
import ./grammar { Case, Gender, Part, Role, VariantNumber }
import ./inflection { inflect }
import ./names { Name }
import ./on_file { allowed_guesses, is_new, suits_namesakes }
import ./rulebook { Rulebook }
import ./variant_forms { lists_answer }
import ./verdicts { Reason }

pub data Query {
  form: Text,
  part: Part,
  // If the gender or the case is none, all are tried.
  gender: Gender? = none,
  case: Case? = none,
  // Names that have recorded forms. Each is judged by those, in place of the same text without
  // them. The same name in other capitals, or with another apostrophe, is only suggested if one
  // that's on file takes the form too.
  on_file: List<Name> = [],
  // The bases of a hyphenated form's words multiply, so a short form could have billions. This is
  // the most that are tried for one gender, case and variant number.
  max_combinations: Limit,
}

// `number` is the lowest that gives the form, and the reasons are that number's.
pub data BaseName { name: Name, role: Role, number: VariantNumber, reasons: List<Reason> }

// Every base has a reason for every word, so a long form can take a great deal of memory.
const max_form_length = 200

// The form has more code points than `limit`, counted as it was given.
pub data FormTooLong { limit: Int }

// Lists the base names of a form, by gender, then case, then text.
export fn base_names(book: Rulebook, query: Query) -> List<BaseName>
    fails FormTooLong | TooManyCombinations {
  claim if succeeds {
    every base in result {
      inflect(book, base.name, base.role, base.number).verdict == :settled(query.form)
    }
  }

  // Each has the lowest number that gives the form, and that number's reasons.
  claim if succeeds {
    every base in result { has_lowest_number(book, base, query.form) }
  }

  claim if succeeds {
    every base in result { is_asked_for(base.role, query) }
  }

  // A name on file is only suggested with its recorded forms, and no others are made up.
  claim if succeeds {
    every base in result { honors_records(base.name, query) }
  }

  // Other capitals, or another apostrophe, don't get a base around those records.
  claim if succeeds {
    every base in result {
      query.on_file.has(base.name)
        or suits_namesakes(book, base.name, query.on_file, base.role, query.form)
    }
  }

  // In every role that's asked for, these are listed if they take the form with any number: each
  // name on file, the form itself as a nominative, and each word that a rule leads back to.
  claim if succeeds {
    every role: Role {
      every name: Name {
        if is_asked_for(role, query)
            and must_be_tried(book, name, role, query)
            and takes_form(book, name, role, query.form) {
          lists(result, name, role)
        }
      }
    }
  }

  // A form is refused for its length exactly when it's over the limit.
  claim (fails FormTooLong) == (query.form.char_count() > 200)
  claim if query.form.char_count() <= 200 and not query.form.has('-') { succeeds }

  if query.form.char_count() > max_form_length { fail FormTooLong { limit: max_form_length } }

  var found = List<BaseName>()
  asked = roles(query)
  for at, role in asked {
    invariant every done in asked[..at] {
      every name: Name {
        if must_be_tried(book, name, done, query) and takes_form(book, name, done, query.form) {
          lists(found, name, done)
        }
      }
    }

    found.append(inflecting_back(book, candidates(book, query, role), role, query.form))
  }

  found
}

fn roles(query: Query) -> List<Role> {
  claim every role: Role { result.has(role) == is_asked_for(role, query) }

  var roles = List<Role>()
  for gender in Gender.all {
    for case in Case.all {
      if (query.gender else gender) == gender and (query.case else case) == case {
        roles.push(Role { part: query.part, gender, case })
      }
    }
  }

  roles
}

// Returns the names to try: those on file, and the guesses that they allow.
fn candidates(book: Rulebook, query: Query, role: Role) -> List<Name> {
  claim if succeeds {
    every name in result {
      query.on_file.has(name)
        or (is_new(name, query.on_file)
          and suits_namesakes(book, name, query.on_file, role, query.form))
    }
  }

  claim if succeeds {
    every name: Name {
      if must_be_tried(book, name, role, query) { result.has(name) }
    }
  }

  var texts = Set<Text>()
  if role.case == :nominative {
    texts.add(query.form)
  } else {
    // A hyphenated form comes either from an exception for the whole name or from its words.
    texts.extend(book.guesses(role, query.form))
    if query.form.has('-') {
      texts.extend(word_combinations(book, query.form, role, query.max_combinations))
    }
  }

  allowed = allowed_guesses(book, texts, query.on_file, role, query.form)
  names = Set.of(query.on_file).keys() + allowed
  names.sorted_by(name => name.text[..])
}

// Keeps the names that take exactly this form.
fn inflecting_back(
  book: Rulebook,
  take names: List<Name>,
  role: Role,
  form: Str,
) -> List<BaseName> {
  claim every base in result {
    base.role == role
      and names.has(base.name)
      and inflect(book, base.name, role, base.number).verdict == :settled(form)
      and has_lowest_number(book, base, form)
  }

  claim every name in names {
    if takes_form(book, name, role, form) { lists(result, name, role) }
  }

  var found = List<BaseName>()
  for name in take names {
    if as_base(book, name, role, form) is some(base) { found.push(base) }
  }

  found
}

// Returns none unless some number gives `name` exactly this form.
fn as_base(book: Rulebook, take name: Name, role: Role, form: Str) -> BaseName? {
  claim if takes_form(book, name, role, form) { result is not none }
  claim if result is some(base) {
    base.name == name
      and base.role == role
      and inflect(book, name, role, base.number).verdict == :settled(form)
      and has_lowest_number(book, base, form)
  }

  usual = inflect(book, name, role)
  prove every each: VariantNumber {
    if inflect(book, name, role, each) returns answer {
      lists_answer(usual.forms, each, answer.verdict)
    }
  } by {
    inflection.forms_are_listed(book, name, role, 1, each)
  }

  number = (try usual.forms.first_where(each => each.form == form)).number
  reasons = if number == 1 { take usual.reasons } else { inflect(book, name, role, number).reasons }
  BaseName { name, role, number, reasons }
}

spec fn takes_form(book: Rulebook, name: Name, role: Role, form: Str) -> Bool {
  opaque

  any number: VariantNumber { gives(book, name, role, number, form) }
}

spec fn gives(book: Rulebook, name: Name, role: Role, number: VariantNumber, form: Str) -> Bool {
  inflect(book, name, role, number) returns _
    and inflect(book, name, role, number).verdict == :settled(form)
}

spec fn has_lowest_number(book: Rulebook, base: BaseName, form: Str) -> Bool {
  opaque

  base.reasons == inflect(book, base.name, base.role, base.number).reasons
    and every number: VariantNumber {
      number >= base.number or not gives(book, base.name, base.role, number, form)
    }
}

spec fn lists(found: [BaseName], name: Name, role: Role) -> Bool {
  any base in found { base.name == name and base.role == role }
}

spec fn is_asked_for(role: Role, query: Query) -> Bool {
  role.part == query.part
    and (query.gender is none or query.gender == role.gender)
    and (query.case is none or query.case == role.case)
}

spec fn honors_records(name: Name, query: Query) -> Bool {
  query.on_file.has(name) or is_new(name, query.on_file)
}

// This leaves out the combinations of a hyphenated form's words, which are only tested.
spec fn must_be_tried(book: Rulebook, name: Name, role: Role, query: Query) -> Bool {
  opaque

  if query.on_file.has(name) { return true }
  if not is_new(name, query.on_file)
      or not suits_namesakes(book, name, query.on_file, role, query.form) {
    return false
  }

  if role.case == :nominative { return name.text == query.form }
  book.guesses(role, query.form).has(name.text)
}
