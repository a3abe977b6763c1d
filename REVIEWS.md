# Reviews

## 2027-01-07, at b6fbeef

**No bug found.**

### Tried
All of this used a release build, called from Go.
- About 45,000 generated rule files against a model written for this review: 3 million names with
  variants and capitals, a million lookups of a known answer, and a million records. The answers
  agreed. A lookup only missed a base where made-up rules left a word of its form with no letter.
- Real and odd names in every case: mixed capitals, each apostrophe, hyphens, other scripts, invisible
  characters, and blank, conflicting and departing records. The surname in capitals with records,
  variants and reviews.
- Mistakes in rule files, and the sample rules cut short at every byte. Invalid UTF-8, and parts,
  genders and cases that are unset or out of range.
- Millions of calls from 16 goroutines, whose memory leveled off near 22 MB, and `Close` during calls.
- Rule files of 80,000 lines, and 400,000 names on file. Time grew in step with size, except that
  80,000 exceptions which all spell out the same form took 13 s to compile. No real file has those.

### For the owner to decide
Each follows README.md or NOTES.md, but could hurt someone. All use the sample rules.
1. **A recorded surname ignores the request for capitals, with no warning.** With the dative recorded as
   Шевченкові, Шевченко Тарас gives Шевченкові Тарасові. In a list of names, only the people with a
   record would have small letters. The ticket makes no such exception. It's NOTES.md's open question.
2. **Some damaged nominatives are settled.** Шевченко with a Greek ο at the end, Петренк0 with a zero,
   and Петренко followed by U+FFFD (the mark of a failed decoding) or the invisible U+3164 are all given
   out. The other cases send them to review, and a Latin o goes to review in the nominative too.
3. **A record isn't checked for damage.** A dative recorded as "Шевчен\nку" puts a line break in the
   full name, and a genitive recorded as "-", or as Кітa with a Latin a, is given out.
4. **A lookup can miss the real name, with no warning,** when a document spells a right form another way:
   - Любов'ю with a plain apostrophe has no base in the instrumental, though Любов’ю has Любов.
   - With Кіт on file and its genitive recorded as Кота, КОТА leads to КОТ and КОТО, and not to Кіт.
   - Кравцеві-Шевченку doesn't lead to Кравець-Шевченко.
5. **Every word of a hyphenated name is inflected, with no review.** The genitive of Тер-Петросян is
   Тера-Петросяна, and that of Бонч-Бруєвич is Бонча-Бруєвича. An exception for the whole name doesn't
   protect the cases that it leaves as `_`: with only the genitive Тер-Ованеса spelled out, the dative
   is Теру-Ованесу. The linguist can put such a first word in the class `fixed`.
6. **Capitals ignore language.** The Turkish Şahin becomes ŞAHIN, where a passport has ŞAHİN.
7. **Every lookup inflects all the names on file,** at about 30 µs each with no gender or case given. So
   passing a whole register is slow: 3 s for 100,000 names, and 13 s for 400,000.
