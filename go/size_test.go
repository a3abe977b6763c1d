package namecase

import (
	"fmt"
	"slices"
	"strings"
	"testing"
)

// madeUp returns another name for each number.
func madeUp(number int) string {
	syllables := strings.Fields("ба ве ги до жу зі ко ла му ні")
	name := "Ш"
	for _, digit := range fmt.Sprint(number) {
		name += syllables[digit-'0']
	}
	return name + "н"
}

func TestAHundredThousandExceptions(t *testing.T) {
	var source strings.Builder
	for i := range 100_000 {
		fmt.Fprintf(&source, "exception surname masculine %[1]s: %[1]sа %[1]sу %[1]sа %[1]sом %[1]sі %[1]sе\n", madeUp(i))
	}
	rules := compiled(t, source.String())
	for i := range 100_000 {
		name := madeUp(i)
		found, err := rules.BaseNames(Query{Form: name + "ом", Part: Surname, Gender: Masculine, Case: Instrumental})
		if err != nil || len(found) != 1 || found[0].Name.Text != name || found[0].Reasons[0].Line != i+1 {
			t.Fatalf("%s gave %v, %v", name, found, err)
		}
	}
}

func TestVeryLongNames(t *testing.T) {
	rules := sample(t)
	for name, want := range map[string]string{
		strings.Repeat("ла", 250_000) + "ка":     strings.Repeat("ла", 250_000) + "кою",
		strings.Repeat("Яна-", 50_000) + "Ольга": strings.Repeat("Яною-", 50_000) + "Ольгою",
	} {
		got, err := rules.Inflect(Name{Text: name}, Given, Feminine, Instrumental)
		expect(t, err, nil)
		expect(t, got.Form == want, true)

		_, err = rules.BaseNames(Query{Form: want, Part: Given, Gender: Feminine, Case: Instrumental})
		expect[error](t, err, &FormTooLong{200})
	}
}

// Each word has two choices, so the combinations could never be listed.
func TestARecordOfAVeryLongName(t *testing.T) {
	rules := sample(t)
	text, start := strings.Repeat("Литвин-", 50_000)+"Кіт", strings.Repeat("Литвином-Литвиним-", 25_000)
	got, _ := rules.Inflect(Name{text, []RecordedForm{{Instrumental, start + "Кітом"}}}, Surname, Masculine, Genitive)
	expect(t, got.Form == strings.Repeat("Литвина-", 50_000)+"Кіта", true)

	got, _ = rules.Inflect(Name{text, []RecordedForm{{Instrumental, start + "Котом"}}}, Surname, Masculine, Genitive)
	expect(t, got.Review != nil && got.Review.Doubt == DepartingRecord, true)
}

func TestTheLongestFormsThatAreLookedUp(t *testing.T) {
	rules := sample(t)
	for name, form := range map[string]string{
		strings.Repeat("ла", 98) + "нка":    strings.Repeat("ла", 98) + "нкою",
		strings.Repeat("Яна-", 39) + "Інга": strings.Repeat("Яною-", 39) + "Інгою",
	} {
		query := Query{Form: form, Part: Given, Gender: Feminine, Case: Instrumental}
		found, err := rules.BaseNames(query)
		expect(t, err, nil)
		expect(t, slices.ContainsFunc(found, func(base BaseName) bool { return base.Name.Text == name }), true)

		query.Form = "а" + form
		found, err = rules.BaseNames(query)
		expect[error](t, err, &FormTooLong{200})
		expect(t, found, nil)
	}
}

func TestVariantsOfAVeryLongName(t *testing.T) {
	rules := sample(t)
	name := Name{Text: strings.Repeat("Гай-", 50_000) + "Кіт"}
	got, err := rules.InflectVariant(name, Surname, Masculine, Dative, 2)
	expect(t, err, nil)

	want := []NumberedForm{{1, strings.Repeat("Гаю-", 50_000) + "Кіту"}, {2, strings.Repeat("Гаєві-", 50_000) + "Кітові"}}
	expect(t, got.Form == want[1].Form && slices.Equal(got.Forms, want), true)

	name.Recorded = []RecordedForm{{Dative, strings.Repeat("Гаю-Гаєві-", 25_000) + "Кіту"}}
	got, _ = rules.Inflect(name, Surname, Masculine, Genitive)
	expect(t, got.Form == strings.Repeat("Гая-", 50_000)+"Кіта", true)
}

func TestAVeryLongSurnameInCapitals(t *testing.T) {
	name := FullName{Surname: Name{Text: strings.Repeat("Гай-", 50_000) + "Кіт"}, Given: shevchenko.Given}
	got, err := sample(t).InflectFullWith(name, Masculine, Dative, capitals)
	expect(t, err, nil)

	want := []NumberedForm{{1, strings.Repeat("ГАЮ-", 50_000) + "КІТУ"}, {2, strings.Repeat("ГАЄВІ-", 50_000) + "КІТОВІ"}}
	expect(t, got.Form == want[0].Form+" Тарасові" && slices.Equal(got.Surname.Forms, want), true)
}

// Яну has ten bases for each number, so three of it reach the default limit three times over.
func TestTheMostCombinationsForEveryNumber(t *testing.T) {
	source := "exception surname masculine О: _ О _ _ _ _\n"
	for i := range 30 {
		datives := []string{"Яну/Яні/Яні", "Яні/Яну/Яні", "Яні/Яні/Яну"}[i%3]
		source += fmt.Sprintf("exception surname masculine %s: _ %s _ _ _ _\n", madeUp(i), datives)
	}
	found, err := compiled(t, source).BaseNames(Query{Form: strings.Repeat("О-", 94) + "Яну-Яну-Яну", Part: Surname, Case: Dative})
	expect(t, err, nil)

	counts := map[int]int{}
	for _, base := range found {
		counts[base.Number]++
	}
	expect(t, counts, map[int]int{1: 1000, 2: 1000, 3: 1000})
}

func BenchmarkInflectFull(b *testing.B) {
	rules := sample(b)
	b.ResetTimer()
	for range b.N {
		rules.InflectFull(petrenko, Masculine, Dative)
	}
}

func BenchmarkBaseNames(b *testing.B) {
	rules := sample(b)
	b.ResetTimer()
	for range b.N {
		rules.BaseNames(Query{Form: "Петренка", Part: Surname})
	}
}
