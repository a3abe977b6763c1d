# Notes

## Rules that must always hold
1. If I have had a form of my name recorded, that's the form I get, exactly as it was recorded.
2. An exception for my name beats every ending, and a longer ending beats a shorter one.
3. Nobody guesses at my name. The rules only give me a form that every one of my best rules allows.
   If they disagree on its usual form, or none fits, a person reviews it.
4. My full name is never given out with a part that was dropped or is still in doubt.
5. Every base name that's suggested, inflected with the number that comes with it, gives exactly the
   form that was given.
6. A rule file with a mistake in it is refused, with the line. No rule is silently dropped.
7. If a form that I had recorded shows that the rules get my name wrong, they inflect it into no
   other case. A record that agrees with them holds up nothing.
8. If my name is on file, a lookup judges it by my records. Writing it in other capitals, or with
   another apostrophe, doesn't get around them.
9. Choosing a variant never changes whether my name goes to review.
10. Asking for capitals changes only the capitals of my surname, and never whether my name goes to
    review.
11. Unless I had it recorded that way, my name is never given out with U+FFFD or an invisible
    character in it.
12. An ending only matches every word if the linguist gave it a line of its own.
13. However long a stem change is, my name gets the longest pair that fits, and a lookup of that form
    still finds it.

## Other rules

### Spelling
- A name or a recorded form is blank if it has only spaces and invisible characters, such as a
  zero-width space, a soft hyphen, a NUL, or any other control or formatting character.
- When a nominative is checked for damage, none of the three apostrophes is a letter. The plain hyphen
  and all of Unicode's spaces separate its words, and U+2010 or a dash doesn't.
- Rules ignore capitals, and treat ', ’ and ʼ as one. A word keeps its own capitals and apostrophes
  up to the first letter that changes, and the rest is new. New letters are capitals if the word has
  no small letters, and a new apostrophe is the one in the rule file. So two rules that add different
  apostrophes disagree.
- Texts are found alike one letter at a time, in any script. So Σ matches ς, but SS doesn't match ß.
- A surname's capitals are Unicode's, with no regard to language. So i becomes I, and the result isn't
  put in NFC again.

### Reviews and reasons
- A part gets one review, for the first of these that applies: the case's own records, a blank name,
  a character that doesn't belong, its first word that's in doubt, and its first record that departs,
  in the order given. A word that's too short and has a stray apostrophe is reported as too short.
- A damaged nominative's message is for the first of these that it has: a control or formatting
  character or a line break, U+FFFD, another invisible character, no letter, and a word with both
  Latin and Cyrillic letters. A message about one character names its code point.
- The message for a record that departs names the record and its case.
- The message for a disagreement names two of the usual forms. The word's reasons have them all, and
  no other variant, whatever the number.
- A settled word's reasons show its variant by the form, the ending and the stem change. They follow
  the number even if another word, or a record that departs, sends the part to review.
- The rules offer no form for a word that's too short or has a stray apostrophe, even if an ending
  matches it. So a record for that case never departs.

### Calls
- A number outside 1 to 3 is an error even where it wouldn't be used: with a recorded form, in the
  nominative, for a name in review, or for a part that the person doesn't have.
- In Go, a part with no text and no recorded form is one that the person doesn't have.
- A lookup counts a form's code points as it's given, before any search. Its error names the limit.
- When a lookup counts combinations, a word's bases for a number include those that fall back on their
  usual form.

### Rule files
- Compiling stops at the first mistake. Two rules that disagree aren't a mistake, but a class, a
  stem change or one of its pairs that's defined twice is.
- Lines end with LF or CR LF. Any other line break (CR, VT, FF, U+0085, U+2028 or U+2029) is a mistake
  if there's more text after it, even in a comment.
- A column may repeat a variant, as in `-у/-у/-і`.
- If an exception puts a whole hyphenated name in a class, only its last word changes. No such
  exception counts inside a longer name, so Кара-Мурза-Петренко needs its own.
