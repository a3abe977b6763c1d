package namecase

import (
	"testing"
	"unicode"
)

// A character is blank exactly if it's invisible or only formats other text.
func TestWhichCharactersAreBlank(t *testing.T) {
	rules := sample(t)
	var wrong []rune
	for each := range unicode.MaxRune + 1 {
		isUnseen := isSpaceOrInvisible(each)
		if !isUnseen && !unicode.IsGraphic(each) {
			continue // It's unassigned or private, so Go can't say how it looks.
		}
		for _, name := range []Name{{Text: string(each)}, {"Ян", []RecordedForm{{Nominative, string(each)}}}} {
			got, _ := rules.Inflect(name, Given, Masculine, Nominative)
			isBlank := got.Review != nil && got.Review.Doubt == Blank
			isHeld := isUnseen || (name.Recorded == nil && isDamaged(name.Text))
			if isBlank != isUnseen || (got.Form == "") != isHeld {
				wrong = append(wrong, each)
				break
			}
		}
	}
	if len(wrong) > 0 {
		t.Errorf("%d characters are judged wrongly: %U", len(wrong), wrong)
	}
}
