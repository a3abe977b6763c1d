// Which rules a rule file asks for, by the format in README.md. Only the compiler's claims use
// this, so don't share code between the two: one slip would then change both.

import unicode
import ./grammar { Case }
import ./rulebook { RuleId }
import ./spelling

pub spec fn file_asks_for(lines: [[u8]], id: RuleId) -> Bool {
  1 <= id.line <= lines.size
    and lines[id.line - 1].utf8() is some(text)
    and line_asks_for(unicode.nfc(text), id)
}

pub spec fn line_asks_for(line: Str, id: RuleId) -> Bool {
  (head, rest) = line.cut('#').0.cut(':')
  body = rest else return false
  words = unicode.words(head)
  words.size > 3
    and words[0] == id.kind.name
    and words[1].parts(',').has(id.role.part.name)
    and words[2].parts(',').has(id.role.gender.name)
    and has_any_pattern(id, words[3..])
    and gives_case(unicode.words(body), id.role.case)
}

pub spec fn has_any_pattern(id: RuleId, patterns: [Str]) -> Bool {
  any pattern in patterns {
    has_pattern(id, if id.kind == :ending { pattern.trim_prefix("-") } else { pattern })
  }
}

pub spec fn has_pattern(id: RuleId, text: Str) -> Bool {
  id.pattern == spelling.key_of(spelling.lower(text.char_list()))
}

// A class gives all six cases, and spelled-out forms give those that aren't "_".
pub spec fn gives_case(body: [Str], case: Case) -> Bool {
  case != :nominative and (body.size != 6 or body[Int(case) - 1] != "_")
}

// The rule's line has just one word between its genders and its colon.
pub spec fn has_own_line(lines: [[u8]], id: RuleId) -> Bool {
  1 <= id.line <= lines.size
    and lines[id.line - 1].utf8() is some(text)
    and lists_one_pattern(unicode.nfc(text))
}

pub spec fn lists_one_pattern(line: Str) -> Bool {
  unicode.words(line.cut('#').0.cut(':').0).size == 4
}

// No editor shows any of `line` on a second line.
pub spec fn is_one_line(line: [Char]) -> Bool {
  every later in 0..line.size {
    line[later].is_space() or every at in 0..later {
      line[at] is not '\n' | '\u{b}' | '\u{c}' | '\r' | '\u{85}' | '\u{2028}' | '\u{2029}'
    }
  }
}
