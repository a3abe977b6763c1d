package namecase

import (
	"strings"
	"testing"
	"unicode"
)

func expectReviewIfDamaged(t *testing.T, rules *Rules, text string) {
	got, err := rules.Inflect(Name{Text: text}, Patronymic, Masculine, Nominative)
	isStray := got.Review != nil && got.Review.Doubt == StrayCharacter
	if want := isDamaged(text); isStray != want || (err != nil) != want {
		t.Fatalf("%+q gave %q, %v", text, got.Form, err)
	}
}

func TestEveryCharacterInANominative(t *testing.T) {
	rules := sample(t)
	for each := range unicode.MaxRune + 1 {
		if !unicode.IsGraphic(each) && !unicode.In(each, unicode.Z, unicode.Cc, unicode.Cf) {
			continue // It's unassigned or private, so Go can't say what it is.
		}
		for _, around := range [][2]string{{"", "."}, {"Я", "н"}, {"J", "n"}, {"Я", "n"}} {
			expectReviewIfDamaged(t, rules, around[0]+string(each)+around[1])
		}
	}
}

func TestEveryShortNominative(t *testing.T) {
	rules := sample(t)
	texts := []string{""}
	for range 5 {
		var longer []string
		for _, text := range texts {
			for _, each := range "яo李- '\u02bc.\n" {
				longer = append(longer, text+string(each))
			}
		}
		texts = longer
		for _, text := range texts {
			if strings.TrimSpace(text) != "" {
				expectReviewIfDamaged(t, rules, text)
			}
		}
	}
}

// The sample has a rule for every woman's surname, so only its spelling can hold one up.
func TestNoNameIsGivenOutWithALostOrInvisibleCharacter(t *testing.T) {
	rules := sample(t)
	for each := range unicode.MaxRune + 1 {
		if !unicode.IsGraphic(each) && !isSpaceOrInvisible(each) {
			continue // It's unassigned or private, so Go can't say how it looks.
		}
		for _, around := range [][2]string{{"", "Ян"}, {"Я", "н"}, {"Ян", ""}} {
			name := FullName{Surname: Name{Text: around[0] + string(each) + around[1]}}
			for _, inCase := range []Case{Nominative, Genitive} {
				for _, options := range []Options{{}, capitals} {
					got, _ := rules.InflectFullWith(name, Feminine, inCase, options)
					if strings.ContainsFunc(got.Form, isLostOrInvisible) {
						t.Fatalf("%+q gave %+q in the %s", name.Surname.Text, got.Form, inCase)
					}
				}
			}
		}
	}
}
