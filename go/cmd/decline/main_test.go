package main

import (
	"errors"
	"strings"
	"testing"
)

func TestRun(t *testing.T) {
	for _, test := range []struct {
		args     string
		code     int
		out, log string
	}{
		{"inflect -recorded-surname Сорокі -gender feminine -case dative -surname Сорока -given Ольга", 0, `Сорокі Ользі
  Сорока → Сорокі: the person's own recorded form
  Ольга → Ользі: its ending -а is in class a, which turns -а into -і, and the stem change soften turns г into з (line 4)
`, ""},
		{"inflect -gender feminine -case genitive -surname Висока", 3, `  Висока → Високи: its ending -а is in class a, which turns -а into -и (line 4)
  Висока → Високої: its ending -а is in class adjective, which turns -а into -ої (line 5)
`, "needs review: Висока could be Високи or Високої\n"},
		{"bases -part given -form Ольгою", 0, `Ольгою (masculine, nominative)
  Ольгою → Ольгою: the nominative is the name itself
Ольгою (feminine, nominative)
  Ольгою → Ольгою: the nominative is the name itself
Ольга (feminine, instrumental)
  Ольга → Ольгою: its ending -а is in class a, which turns -а into -ою (line 4)
`, ""},
		{"inflect -gender masculine -case locative -surname Стог -given Олег -variant-given 3", 0, `Стогові Олезі
  Стог → Стогові: its ending -г is in class b, which turns -∅ into -ові (line 7)
    or Стогу (variant 2)
    or Стозі (variant 3)
  Олег → Олезі: its ending -г is in class b, which turns -∅ into -і, and the stem change soften turns г into з (line 7)
    or Олегові (variant 1)
    or Олегу (variant 2)
`, ""},
		{"inflect -gender masculine -case dative -surname Стог -variant-surname 2", 0, `Стогу
  Стог → Стогу: its ending -г is in class b, which turns -∅ into -у (line 7)
    or Стогові (variant 1)
`, ""},
		{"inflect -gender masculine -case dative -patronymic Бег -variant-patronymic 2", 0, `Бегу
  Бег → Бегу: its ending -г is in class b, which turns -∅ into -у (line 7)
    or Бегові (variant 1)
`, ""},
		{"inflect -surname-in-capitals -gender masculine -case dative -surname Стог -given Олег -variant-surname 2", 0, `СТОГУ Олегові
  Стог → Стогу: its ending -г is in class b, which turns -∅ into -у (line 7)
    or СТОГОВІ (variant 1)
  Олег → Олегові: its ending -г is in class b, which turns -∅ into -ові (line 7)
    or Олегу (variant 2)
`, ""},
		{"inflect -surname-in-capitals -gender feminine -case dative -surname Сорока -recorded-surname Сорокі", 0, `Сорокі
  Сорока → Сорокі: the person's own recorded form
`, ""},
		{"inflect -gender masculine -case dative -given Олег -variant-given 4", 1, "",
			"invalid value \"4\" for flag -variant-given: expected one of [1 2 3]\n" + usage + "\n"},
		{"inflect -gender masculine -case dative -given Олег -variant-given 0", 1, "",
			"invalid value \"0\" for flag -variant-given: expected one of [1 2 3]\n" + usage + "\n"},
		{"bases -part given -gender masculine -case locative -form Олезі", 0, `Олег (masculine, locative, variant 3)
  Олег → Олезі: its ending -г is in class b, which turns -∅ into -і, and the stem change soften turns г into з (line 7)
`, ""},
		{"bases -part given -case dative -form Ользі-Ользі -max-combinations 3", 1, "",
			"the form's words have more than 3 combinations of bases (MaxCombinations)\n"},
		{"bases -part given -form " + strings.Repeat("а", 201), 1, "",
			"the form is too long to look up: it has more than 200 code points\n"},
		{"inflect -gender f", 1, "",
			"invalid value \"f\" for flag -gender: expected one of [masculine feminine]\n" + usage + "\n"},
		{"inflect -case dative -given Ольга", 1, "", usage + "\n"},
		{"inflect -gender feminine -case dative -given Ольга Іванівна", 1, "", usage + "\n"},
		{"", 1, "", usage + "\n"},
	} {
		var out, log strings.Builder
		code := run(strings.Fields("testdata/small.rules "+test.args), &out, &log)
		if code != test.code || out.String() != test.out || log.String() != test.log {
			t.Errorf("%s\nexited with %d, printed\n%sand logged\n%s", test.args, code, &out, &log)
		}
	}
}

type fullDisk struct{}

func (fullDisk) Write([]byte) (int, error) { return 0, errors.New("the disk is full") }

func TestOutputThatsLostIsAFailure(t *testing.T) {
	for _, args := range []string{
		"inflect -gender feminine -case dative -given Ольга",
		"inflect -gender feminine -case genitive -surname Висока",
		"bases -part given -form Ольгою",
	} {
		var log strings.Builder
		code := run(strings.Fields("testdata/small.rules "+args), fullDisk{}, &log)
		if code != 1 || log.String() != "the disk is full\n" {
			t.Errorf("%s\nexited with %d, and logged\n%s", args, code, &log)
		}
	}
}
