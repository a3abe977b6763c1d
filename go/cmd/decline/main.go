// Decline is a small caller of package namecase. It inflects a full name, or lists the base names
// of a form. It exits with 3 if the name needs review, and with 1 for any other failure.
package main

import (
	"bufio"
	"errors"
	"flag"
	"fmt"
	"io"
	"os"

	"namecase"
)

const usage = `usage: decline RULES inflect -gender G -case C [-surname S] [-given G] [-patronymic P]
               [-recorded-surname FORM] [-recorded-given FORM] [-recorded-patronymic FORM]
               [-variant-surname N] [-variant-given N] [-variant-patronymic N] [-surname-in-capitals]
       decline RULES bases -part P -form FORM [-gender G] [-case C] [-max-combinations N]`

func main() { os.Exit(run(os.Args[1:], os.Stdout, os.Stderr)) }

func run(args []string, out, log io.Writer) int {
	buffered := bufio.NewWriter(out) // It remembers a write that failed.
	err := dispatch(args, buffered)
	if lost := buffered.Flush(); lost != nil {
		err = lost
	}
	if err == nil {
		return 0
	}
	fmt.Fprintln(log, err)
	if errors.As(err, new(*namecase.Review)) {
		return 3
	}
	return 1
}

func dispatch(args []string, out io.Writer) error {
	if len(args) < 2 {
		return errors.New(usage)
	}
	source, err := os.ReadFile(args[0])
	if err != nil {
		return err
	}
	rules, err := namecase.Compile(source)
	if err != nil {
		return fmt.Errorf("%s: %w", args[0], err)
	}
	defer rules.Close()

	switch args[1] {
	case "inflect":
		return inflect(rules, args[2:], out)
	case "bases":
		return bases(rules, args[2:], out)
	}
	return errors.New(usage)
}

func inflect(rules *namecase.Rules, args []string, out io.Writer) error {
	var name namecase.FullName
	var options namecase.Options
	var gender namecase.Gender
	var inCase namecase.Case
	var flags flag.FlagSet
	flags.Func("gender", "", choice(&gender, namecase.Feminine))
	flags.Func("case", "", choice(&inCase, namecase.Vocative))
	flags.Func("variant-surname", "", choice(&options.Variants.Surname, namecase.MaxVariants))
	flags.Func("variant-given", "", choice(&options.Variants.Given, namecase.MaxVariants))
	flags.Func("variant-patronymic", "", choice(&options.Variants.Patronymic, namecase.MaxVariants))
	flags.BoolVar(&options.SurnameInCapitals, "surname-in-capitals", false, "")
	parts := map[string]*namecase.Name{"surname": &name.Surname, "given": &name.Given, "patronymic": &name.Patronymic}
	for label, part := range parts {
		flags.StringVar(&part.Text, label, "", "")
		flags.Func("recorded-"+label, "", func(form string) error {
			part.Recorded = append(part.Recorded, namecase.RecordedForm{Form: form})
			return nil
		})
	}
	if err := parse(&flags, args); err != nil {
		return err
	}
	if gender == 0 || inCase == 0 {
		return errors.New(usage)
	}
	for _, part := range parts {
		for i := range part.Recorded {
			part.Recorded[i].Case = inCase
		}
	}

	result, err := rules.InflectFullWith(name, gender, inCase, options)
	if err == nil {
		fmt.Fprintln(out, result.Form)
	}
	for _, part := range []*namecase.Inflection{result.Surname, result.Given, result.Patronymic} {
		if part != nil {
			printReasons(out, part.Reasons)
			printOtherForms(out, part)
		}
	}
	return err
}

func bases(rules *namecase.Rules, args []string, out io.Writer) error {
	var query namecase.Query
	var flags flag.FlagSet
	flags.StringVar(&query.Form, "form", "", "")
	flags.Func("part", "", choice(&query.Part, namecase.Patronymic))
	flags.Func("gender", "", choice(&query.Gender, namecase.Feminine))
	flags.Func("case", "", choice(&query.Case, namecase.Vocative))
	flags.IntVar(&query.MaxCombinations, "max-combinations", 0, "")
	if err := parse(&flags, args); err != nil {
		return err
	}
	if query.Form == "" || query.Part == 0 {
		return errors.New(usage)
	}

	found, err := rules.BaseNames(query)
	for _, base := range found {
		variant := ""
		if base.Number != 1 {
			variant = fmt.Sprintf(", variant %d", base.Number)
		}
		fmt.Fprintf(out, "%s (%s, %s%s)\n", base.Name.Text, base.Gender, base.Case, variant)
		printReasons(out, base.Reasons)
	}
	return err
}

func printReasons(out io.Writer, reasons []namecase.Reason) {
	for _, reason := range reasons {
		fmt.Fprintln(out, " ", reason)
	}
}

func printOtherForms(out io.Writer, part *namecase.Inflection) {
	for _, other := range part.Forms {
		if other.Form != part.Form {
			fmt.Fprintf(out, "    or %s (variant %d)\n", other.Form, other.Number)
		}
	}
}

func parse(flags *flag.FlagSet, args []string) error {
	flags.SetOutput(io.Discard)
	if err := flags.Parse(args); err != nil {
		return fmt.Errorf("%w\n%s", err, usage)
	}
	if flags.NArg() > 0 {
		return errors.New(usage)
	}
	return nil
}

// choice reads a flag that names one of the values from 1 to last.
func choice[T ~uint8 | int](target *T, last T) func(string) error {
	return func(word string) error {
		var all []T
		for value := T(1); value <= last; value++ {
			if fmt.Sprint(value) == word {
				*target = value
				return nil
			}
			all = append(all, value)
		}
		return fmt.Errorf("expected one of %v", all)
	}
}
