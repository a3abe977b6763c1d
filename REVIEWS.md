# Reviews

The owner has closed all the questions of the two reviews below. Three were fixed: a nominative with
U+FFFD or an invisible character, a stray hyphen among endings, and a long stem change's memory. The
others stand as they are.

## 2027-01-07, at b6fbeef

**No bug found.**

### Tried
All of this used a release build, called from Go.
- About 45,000 generated rule files against a model written for this review: 3 million names with
  variants and capitals, a million lookups of a known answer, and a million records. The answers
  agreed. A lookup only missed a base where made-up rules left a word of its form with no letter.
- Real and odd names in every case: mixed capitals, each apostrophe, hyphens, other scripts, invisible
  characters, and blank, conflicting and departing records. The surname in capitals with records,
  variants and reviews.
- Mistakes in rule files, and the sample rules cut short at every byte. Invalid UTF-8, and parts,
  genders and cases that are unset or out of range.
- Millions of calls from 16 goroutines, whose memory leveled off near 22 MB, and `Close` during calls.
- Rule files of 80,000 lines, and 400,000 names on file. Time grew in step with size, except that
  80,000 exceptions which all spell out the same form took 13 s to compile. No real file has those.

### For the owner to decide
Each follows README.md or NOTES.md, but could hurt someone. All use the sample rules.
1. **A recorded surname ignores the request for capitals, with no warning.** With the dative recorded as
   Шевченкові, Шевченко Тарас gives Шевченкові Тарасові. In a list of names, only the people with a
   record would have small letters. The ticket makes no such exception. It's NOTES.md's open question.
2. **Some damaged nominatives are settled.** Шевченко with a Greek ο at the end, Петренк0 with a zero,
   and Петренко followed by U+FFFD (the mark of a failed decoding) or the invisible U+3164 are all given
   out. The other cases send them to review, and a Latin o goes to review in the nominative too.
3. **A record isn't checked for damage.** A dative recorded as "Шевчен\nку" puts a line break in the
   full name, and a genitive recorded as "-", or as Кітa with a Latin a, is given out.
4. **A lookup can miss the real name, with no warning,** when a document spells a right form another way:
   - Любов'ю with a plain apostrophe has no base in the instrumental, though Любов’ю has Любов.
   - With Кіт on file and its genitive recorded as Кота, КОТА leads to КОТ and КОТО, and not to Кіт.
   - Кравцеві-Шевченку doesn't lead to Кравець-Шевченко.
5. **Every word of a hyphenated name is inflected, with no review.** The genitive of Тер-Петросян is
   Тера-Петросяна, and that of Бонч-Бруєвич is Бонча-Бруєвича. An exception for the whole name doesn't
   protect the cases that it leaves as `_`: with only the genitive Тер-Ованеса spelled out, the dative
   is Теру-Ованесу. The linguist can put such a first word in the class `fixed`.
6. **Capitals ignore language.** The Turkish Şahin becomes ŞAHIN, where a passport has ŞAHİN.
7. **Every lookup inflects all the names on file,** at about 30 µs each with no gender or case given. So
   passing a whole register is slow: 3 s for 100,000 names, and 13 s for 400,000.

## 2027-01-07, at e1ca6c7

A second review, of what the first left out. **No bug found.**

### Tried
All of this used a release build, called from Go.
- The library in a long-running host: 9,000 reloads of the rules, 9,000 refused files, 600,000 calls
  stopped by invalid UTF-8, and 60,000 threads that end after a call or two. Memory stayed under 15 MB.
  Rules still work after their source is overwritten, or the thread that compiled them has ended.
- Calls from many goroutines beside Go's profiler, recovered nil pointers and child processes. The
  same with `-race`, `-asan`, `cgocheck2` and static linking.
- The command: README.md's examples, flags that are repeated, empty or missing a value, and a rule
  file that's empty, doubled, linked, piped, a folder, or in UTF-16 or Windows-1251.
- 200 copies of the sample rules with their lines shuffled and repeated, half of them with a BOM,
  CR LF, no-break spaces, and й and ї decomposed. No form changed. Also 30,000 copies with a typo,
  none of which stopped a call.
- About 110 names, most of them real, in every case. Each settled form led back to its name.
- 200,000 nominatives with combining marks against Python's NFC, and one with over a million marks.
- 640,000 records for one name, 80,000 namesakes on file, and 1,000 tied rules. Time grew in step with
  size. Long stem changes are the first item below.

### For the owner to decide
None of these breaks a rule in the documents, but each could hurt someone.
1. **A long stem change makes a small rule file take gigabytes.** Memory grows as the change's pairs
   times the names in its class. This is for `class k -: -а+c -у+c/-ові+c -а+c -ом+c -ові+c -е+c`, with
   a line `exception surname masculine NAME: k` for each name:

   | Pairs in `c` | Names | File | Time to compile | Memory until `Close` |
   |-|-|-|-|-|
   | 5 | 20,000 | 1.1 MB | 0.2 s | 160 MB |
   | 50 | 20,000 | 1.1 MB | 1.5 s | 1.1 GB |
   | 50 | 100,000 | 5.8 MB | 11 s | 5.3 GB |
   | 2,000 | 2,000 | 190 KB | 10 s | 4.9 GB |

   The last file's forms take 13 MB as spelled-out exceptions. The sample's longest change has five
   pairs, so this isn't counted as a bug. But a linguist who lists whole roots, as in `кіт>кот`, would
   meet it, and README.md's figures for memory don't mention it.
2. **A lookup leaves out a name that would go to review, with no warning,** and still lists less likely
   ones. By the sample rules, the masculine genitive Бондаря leads to Бондарй, Бондарь and
   Бондарьо, and not to Бондар. The instrumental Литвином leads only to Литвино.
3. **Three slips in a rule file compile, and do something else than was meant.** Each line here is
   added to the sample rules:
   - `exception surname masculine Кіт: given-open` settles the genitive as Кіта, since no pair of the
     class's stem change fits that name.
   - `exception surname masculine Ван Гог: velar` is about two surnames. It changes the vocative of
     everyone named Ван, and Ван Гог still goes to review.
   - `ending surname masculine - -ц: mixed`, with its stray hyphen, matches every word, so no man's
     surname goes to review for want of a rule.
4. **The sample rules settle some real surnames wrongly.** They give the genitives Кого for Кий, Бця for
   Бець, Чернця for Чернець, Орела for Орел, and Толстоя for Толстой. README.md says not to use them for
   documents, but they're the only rules that come with the library.
