# Notes

## Rules that must always hold
1. If I have had a form of my name recorded, that's the form I get, exactly as it was recorded.
2. An exception for my name beats every ending, and a longer ending beats a shorter one.
3. Nobody guesses at my name. If equally good rules disagree on its usual form, or none fits, a
   person reviews it.
4. My full name is never given out with a part that was dropped or is still in doubt.
5. Every base name that's suggested, inflected with the number that comes with it, gives exactly the
   form that was given.
6. A rule file with a mistake in it is refused, with the line. No rule is silently dropped.
7. If a form that I had recorded shows that the rules get my name wrong, they inflect it into no
   other case.
8. A record that agrees with the rules never holds up another case.
9. Writing my name in capitals doesn't get a lookup around my records.
10. Choosing a variant never changes whether my name goes to review.
11. The rules only give me a form that every one of the best rules for my name allows.
12. Asking for capitals never changes whether my name goes to review.
13. Asking for capitals changes nothing in my name but the capitals of my surname.
14. Unless I had it recorded that way, my name is never given out with U+FFFD or an invisible
    character in it.
15. An ending only matches every word if the linguist gave it a line of its own.
16. However long a stem change is, my name gets the longest pair that fits, and a lookup of that form
    still finds it.

## Other rules
- The nominative is the name itself, in any script, unless a nominative has been recorded.
- A nominative that isn't blank or recorded goes to review for a stray character if, once tidied, it
  has a control or formatting character or any line break, U+FFFD, an invisible character, no letter
  of any script, or a word with both Latin and Cyrillic letters. The message is for the first of those
  that applies, and names the character's code point. Invisible means any character that a blank name
  may have, other than a space. None of the three apostrophes is a letter. The plain hyphen and all of
  Unicode's spaces separate words, and U+2010 or a dash doesn't.
- Spaces around a name are dropped, and it's put in Unicode's NFC. A recorded form is given out
  untidied.
- A name or a recorded form is blank if it has only spaces and invisible characters, such as a
  zero-width space, a soft hyphen, a NUL, or any other control or formatting character.
- Rules ignore capitals, and treat ', ’ and ʼ as one. A word keeps its own capitals and apostrophes
  up to the first letter that changes, and the rest is new. New letters are capitals if the word has
  no small letters, and a new apostrophe is the one in the rule file. So two rules that add different
  apostrophes disagree.
- Outside the nominative, a name goes to review if it has anything but Ukrainian letters, apostrophes
  and plain hyphens, such as a Latin letter, a stress mark, a dot or a space inside it. A recorded
  form still settles it.
- Outside the nominative, an apostrophe at either end of a word is a stray character too, unless an
  exception covers that word, or the whole name, in that case. A word that's too short keeps that
  doubt. If several words are in doubt, the review is the first one's.
- A case with a blank record, or with two records that differ, goes to review. The rules are never
  used in their place.
- The review for a record that departs names the first such record, in the order given, and its
  case. A name that would go to review without that record keeps its own doubt.
- The rules offer no form for a word that's too short or has a stray apostrophe, even if an ending
  matches it. So a record for that case never departs.
- The message for a disagreement names two of the usual forms. The word's reasons have them all, and
  no other variant, whatever the number.
- A settled word's reasons show its variant by the form, the ending and the stem change. They follow
  the number even if another word, or a record that departs, sends the part to review.
- A number outside 1 to 3 is an error even where it wouldn't be used: with a recorded form, in the
  nominative, for a name in review, or for a part that the person doesn't have. In Go, a field of
  `Variants` that's zero gives no number. Anywhere else, 0 is an error.
- A column may repeat a variant, as in `-у/-у/-і`, and a class's name may have a `/`.
- A word of fewer than two letters, or one whose rule would leave no stem, goes to review unless it
  has an exception.
- Every word of a hyphenated name is inflected, as in Нечуя-Левицького, unless the whole name has an
  exception. If that gives a class, only the last word changes. It doesn't count inside a longer
  name, so Кара-Мурза-Петренко needs its own.
- A full name is written as surname, given name, patronymic. In Go, a part with no text and no
  recorded form is one that the person doesn't have. A part that's only spaces goes to review.
- A caller may ask for a full name's surname in capitals. A settled surname is then in capitals in the
  full name, in its own form and in its list of forms, even if another part goes to review. But a
  form that's recorded for the case asked for stays as it is in all three. A record for another case
  doesn't stop the capitals.
- Those capitals are Unicode's, one character for one, with no regard to language. So i becomes I, ß
  stays, and the result isn't put in NFC again.
- Compiling stops at the first mistake. Two rules that disagree aren't a mistake, but a class, a
  stem change or one of its pairs that's defined twice is.
- A rule file's lines end with LF or CR LF. Any other line break (CR, VT, FF, U+0085, U+2028 or
  U+2029) is a mistake if there's more text after it, even in a comment.
- A name that would go to review is never suggested as a base.
- A base that isn't on file is written with the form's capitals and apostrophes. Other spellings
  that give the same form, such as ПетренкО for Петренка, aren't listed.
- A lookup judges a name on file by its recorded forms, and doesn't also suggest the same text
  without them. Texts are compared without the spaces around them, and in NFC.
- A base that isn't on file is dropped if it differs from names on file only in capitals or the kind
  of apostrophe, unless one of those takes the form too, in that gender and case. The forms are
  compared as a record is with the rules. A name that goes to review takes no form.
- Those comparisons ignore capitals one letter at a time, in any script. So Σ matches ς, but SS
  doesn't match ß.
- A lookup refuses a form of more than 200 code points, counted as given, before any search. Its
  error names the limit. Inflecting has no limit, and nor has a name on file.
- A lookup fails if a hyphenated form's words have more combinations of bases than the caller allows
  (1,000 by default in Go) for any one number. A word's bases for a number include those that fall
  back on their usual form. It never returns part of the list. A negative limit is refused.
