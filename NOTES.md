# Notes

## Open questions
- **Is every word of a hyphenated name inflected?** The spec doesn't say. Each is, as in
  Нечуя-Левицького. A name whose first word stays as it is, such as Кара-Мурза, needs an exception
  for the whole name, and is inflected wrongly until it has one.
- **What if a person has two different recorded forms for one case?** Neither can win, so the name
  goes to review. So does a recorded form that's blank. The rules are never used in their place.

## Rules that must always hold
1. If I have had a form of my name recorded, that's the form I get, exactly as it was recorded.
2. An exception for my name beats every ending, and a longer ending beats a shorter one.
3. Nobody guesses at my name. If equally good rules disagree, or none fits, a person reviews it.
4. My full name is never given out with a part that was dropped or is still in doubt.
5. Every base name that's suggested inflects back to exactly the form that was given.
6. A rule file with a mistake in it is refused, with the line. No rule is silently dropped.
