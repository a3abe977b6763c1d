// A model of what's blank or damaged. It goes by Go's tables, so that it shares no mistake with the
// library's.

package namecase

import (
	"regexp"
	"strings"
	"unicode"
)

func isSpaceOrInvisible(each rune) bool {
	const brailleBlank = '\u2800'
	return each == brailleBlank || unicode.In(each, unicode.Z, unicode.Cc, unicode.Cf,
		unicode.Variation_Selector, unicode.Other_Default_Ignorable_Code_Point)
}

var separator = regexp.MustCompile(`[-\p{Zs}]`)

func hasLetter(text string, among *unicode.RangeTable) bool {
	return strings.ContainsFunc(text, func(each rune) bool {
		return unicode.IsLetter(each) && each != '\u02bc' && unicode.Is(among, each)
	})
}

func isLostOrInvisible(each rune) bool {
	return each == unicode.ReplacementChar || (isSpaceOrInvisible(each) && !unicode.Is(unicode.Zs, each))
}

func isDamaged(text string) bool {
	text = strings.TrimSpace(text)
	for _, word := range separator.Split(text, -1) {
		if hasLetter(word, unicode.Latin) && hasLetter(word, unicode.Cyrillic) {
			return true
		}
	}
	return strings.ContainsFunc(text, isLostOrInvisible) || !hasLetter(text, unicode.L)
}
