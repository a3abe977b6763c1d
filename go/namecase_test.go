package namecase

import (
	"errors"
	"fmt"
	"math"
	"slices"
	"strings"
	"sync"
	"testing"
	"time"
)

func TestEveryCase(t *testing.T) {
	rules := sample(t)
	for inCase, want := range map[Case]string{
		Nominative:   "Петренко Андрій Ілліч",
		Genitive:     "Петренка Андрія Ілліча",
		Dative:       "Петренку Андрієві Іллічу",
		Accusative:   "Петренка Андрія Ілліча",
		Instrumental: "Петренком Андрієм Іллічем",
		Locative:     "Петренкові Андрієві Іллічу",
		Vocative:     "Петренку Андрію Іллічу",
	} {
		got, err := rules.InflectFull(petrenko, Masculine, inCase)
		expect(t, err, nil)
		expect(t, got.Form, want)
	}
}

func TestEverySource(t *testing.T) {
	rules := compiled(t, "class a -а: -и -і -у -ою -і -о\nending given feminine -а: a\n"+
		"exception given feminine Ія: Ії _ _ _ _ _")
	for _, test := range []struct {
		name   Name
		inCase Case
		want   Reason
	}{
		{Name{"Ія", []RecordedForm{{Dative, "Ії"}, {Genitive, "Ийї"}}}, Genitive,
			Reason{FromRecord, "Ія", "Ийї", 0, "the person's own recorded form"}},
		{Name{Text: "Ія"}, Nominative, Reason{FromNominative, "Ія", "Ія", 0, "the nominative is the name itself"}},
		{Name{Text: "Ія"}, Genitive, Reason{FromException, "Ія", "Ії", 3, "an exception gives this form"}},
		{Name{Text: "Яна"}, Accusative,
			Reason{FromEnding, "Яна", "Яну", 2, "its ending -а is in class a, which turns -а into -у"}},
	} {
		got, err := rules.Inflect(test.name, Given, Feminine, test.inCase)
		expect(t, err, nil)
		forms := []NumberedForm{{1, test.want.Form}}
		expect(t, got, Inflection{Form: test.want.Form, Reasons: []Reason{test.want}, Forms: forms})
	}
}

func TestEveryDoubt(t *testing.T) {
	rules := sample(t)
	for text, want := range map[string]Doubt{
		"Наталя": Disagreement, "Кармен": NoRule, "Ганн\x61": StrayCharacter, "Ган\x00на": StrayCharacter,
		"О": TooShort, "": Blank,
	} {
		got, err := rules.Inflect(Name{Text: text}, Given, Feminine, Vocative)
		var review *Review
		if !errors.As(err, &review) {
			t.Fatalf("%q gave %v", text, err)
		}
		expect(t, review.Doubt, want)
		expect(t, got.Review, review)
		expect(t, got.Form, "")
	}
}

func TestARecordThatDeparts(t *testing.T) {
	name := FullName{Surname: Name{"Кіт", []RecordedForm{{Genitive, "Кота"}}}, Given: Name{Text: "Іван"}}
	got, err := sample(t).InflectFull(name, Masculine, Dative)
	expect[error](t, err, &Review{DepartingRecord, "the recorded genitive Кота departs from the rules for Кіт"})
	expect(t, got.Form, "")
	expect(t, got.Surname.Reasons[0].Form, "Кіту")
	expect(t, got.Given.Form, "Іванові")
}

func TestFullNameInDoubtHasOnlyItsParts(t *testing.T) {
	name := FullName{Surname: Name{Text: "Литвин"}, Given: Name{Text: "Ігор"}}
	got, err := sample(t).InflectFull(name, Masculine, Instrumental)
	expect[error](t, err, &Review{Disagreement, "Литвин could be Литвином or Литвиним"})
	expect(t, got.Form, "")
	expect(t, len(got.Surname.Reasons), 2)
	expect(t, got.Given.Form, "Ігорем")
	expect(t, got.Patronymic, nil)
}

// Go decides which parts a person has, so the library's proofs don't cover it.
func TestOnlyAZeroPartIsLeftOut(t *testing.T) {
	rules := sample(t)
	for _, test := range []struct {
		given Name
		want  string
		err   error
	}{
		{Name{}, "Петренку Іллічу", nil},
		{Name{Recorded: []RecordedForm{{Dative, "Андрію"}}}, "Петренку Андрію Іллічу", nil},
		{Name{Recorded: []RecordedForm{{Genitive, "Андрія"}}}, "", &Review{Blank, "the name is blank"}},
		{Name{Text: " "}, "", &Review{Blank, "the name is blank"}},
	} {
		got, err := rules.InflectFull(FullName{petrenko.Surname, test.given, petrenko.Patronymic}, Masculine, Dative)
		expect(t, err, test.err)
		expect(t, got.Form, test.want)
	}
}

func TestEveryNameOnFileInEveryRole(t *testing.T) {
	rules := sample(t)
	for inCase := Nominative; inCase <= Vocative; inCase++ {
		// Дюма never changes by the rules, so a record that agrees takes away no case. One that departs
		// takes away all but the nominative, and that too if it's the case that's recorded.
		agreeing := Name{"Дюма", []RecordedForm{{inCase, "Дюма"}}}
		overruled := Name{"Дюма", []RecordedForm{{inCase, "Дюмі"}}}
		namesake := Name{"Dumas", []RecordedForm{{inCase, "Дюма"}}}
		found, err := rules.BaseNames(Query{Form: "Дюма", Part: Surname, OnFile: []Name{namesake, overruled, agreeing}})
		expect(t, err, nil)

		var got, want []BaseName
		for _, base := range found {
			if base.Name.Text == "Дюма" || base.Name.Text == "Dumas" {
				got = append(got, BaseName{Name: base.Name, Gender: base.Gender, Case: base.Case})
			}
		}
		for _, gender := range []Gender{Masculine, Feminine} {
			for each := Nominative; each <= Vocative; each++ {
				if each == inCase {
					want = append(want, BaseName{Name: namesake, Gender: gender, Case: each})
				} else if each == Nominative {
					want = append(want, BaseName{Name: overruled, Gender: gender, Case: each})
				}
				want = append(want, BaseName{Name: agreeing, Gender: gender, Case: each})
			}
		}
		expect(t, got, want)
	}
}

func TestBaseNames(t *testing.T) {
	rules := sample(t)
	own := Name{"Інга", []RecordedForm{{Dative, "Інгі"}}}
	for _, test := range []struct {
		query Query
		want  []BaseName
	}{
		{Query{Form: "Іллічем", Part: Patronymic}, []BaseName{
			{Name: Name{Text: "Іллічем"}, Gender: Masculine, Case: Nominative},
			{Name: Name{Text: "Ілліч"}, Gender: Masculine, Case: Instrumental},
			{Name: Name{Text: "Іллічем"}, Gender: Feminine, Case: Nominative},
		}},
		{Query{Form: "Інгі", Part: Given, Gender: Feminine, Case: Dative, OnFile: []Name{own}}, []BaseName{
			{Name: own, Gender: Feminine, Case: Dative},
			{Name: Name{Text: "Інгя"}, Gender: Feminine, Case: Dative},
			{Name: Name{Text: "Інгі"}, Gender: Feminine, Case: Dative},
		}},
		{Query{Form: "Smith", Part: Surname, Case: Dative}, nil},
	} {
		got, err := rules.BaseNames(test.query)
		expect(t, err, nil)
		for i, base := range got {
			back, _ := rules.Inflect(base.Name, test.query.Part, base.Gender, base.Case)
			forms := []NumberedForm{{1, test.query.Form}}
			expect(t, back, Inflection{Form: test.query.Form, Reasons: base.Reasons, Forms: forms})
			expect(t, base.Number, 1)
			got[i].Reasons, got[i].Number = nil, 0
		}
		expect(t, got, test.want)
	}
}

func TestTooManyCombinations(t *testing.T) {
	rules := sample(t)
	query := Query{Form: strings.Repeat("Петренка-", 9) + "Гнатюка", Part: Surname, Gender: Masculine, Case: Genitive}
	_, err := rules.BaseNames(query)
	expect[error](t, err, &TooManyCombinations{DefaultMaxCombinations})

	query.MaxCombinations = 1024
	got, err := rules.BaseNames(query)
	expect(t, err, nil)
	expect(t, len(got), 1024)
}

func TestNoLimitOnCombinations(t *testing.T) {
	query := Query{Form: "Петренка", Part: Surname, Gender: Masculine, Case: Genitive, MaxCombinations: math.MaxInt}
	got, err := sample(t).BaseNames(query)
	expect(t, err, nil)
	expect(t, len(got), 2)
}

func TestLimitsOfEverySize(t *testing.T) {
	rules := sample(t)
	query := Query{Form: "Петренка-Гнатюка", Part: Surname, Gender: Masculine, Case: Genitive}
	all, _ := rules.BaseNames(query)
	expect(t, len(all), 4)

	for size := math.MaxInt; size > 0; size /= 2 {
		for _, limit := range []int{size, size/2 + 1, -size, -size - 1} {
			query.MaxCombinations = limit
			got, err := rules.BaseNames(query)
			switch {
			case limit < 0:
				expect(t, fmt.Sprint(err), "namecase: MaxCombinations is negative")
			case limit < len(all):
				expect[error](t, err, &TooManyCombinations{limit})
			default:
				expect(t, err, nil)
				expect(t, got, all)
			}
		}
	}
}

func TestMistakeInRules(t *testing.T) {
	_, err := Compile([]byte("\nending given feminine -а: a"))
	expect[error](t, err, &RuleError{2, "no class a is defined above"})
}

func TestBadArgumentsLeaveTheRulesUsable(t *testing.T) {
	rules := sample(t)
	hanna := Name{Text: "Ганна"}
	for _, test := range []struct {
		name   Name
		part   Part
		gender Gender
		inCase Case
	}{
		{Name{Text: "Ганна\xff"}, Given, Feminine, Dative},
		{Name{"Ганна", []RecordedForm{{Form: "Ганні"}}}, Given, Feminine, Dative},
		{hanna, 0, Feminine, Dative},
		{hanna, Given, 0, Dative},
		{hanna, Given, Feminine, Vocative + 1},
	} {
		_, err := rules.Inflect(test.name, test.part, test.gender, test.inCase)
		if err == nil || errors.As(err, new(*Review)) {
			t.Errorf("%v gave %v", test, err)
		}
	}
	got, err := rules.Inflect(hanna, Given, Feminine, Dative)
	expect(t, err, nil)
	expect(t, got.Form, "Ганні")
}

func TestManyGoroutinesAndClose(t *testing.T) {
	rules := sample(t)
	var warm, done sync.WaitGroup
	for range 8 {
		warm.Add(1)
		done.Add(1)
		go func() {
			defer done.Done()
			for i := 0; ; i++ {
				if i == 500 {
					warm.Done()
				}
				got, err := rules.InflectFull(petrenko, Masculine, Dative)
				if err == ErrClosed {
					return
				}
				expect(t, err, nil)
				expect(t, got.Form, "Петренку Андрієві Іллічу")
			}
		}()
	}
	warm.Wait()
	rules.Close()
	done.Wait()
}

// Many rules share one stem change, so calls mustn't disturb each other by using it.
func TestManyGoroutinesAndOneStemChange(t *testing.T) {
	rules := sample(t)
	whileCollecting(t, time.Second, func(int) {
		got, _ := rules.Inflect(Name{Text: "Ольга"}, Given, Feminine, Dative)
		expect(t, got.Form, "Ользі")

		found, _ := rules.BaseNames(Query{Form: "Ользі", Part: Given})
		expect(t, slices.ContainsFunc(found, func(base BaseName) bool { return base.Name.Text == "Ольга" }), true)
	})
}
