package namecase

import "fmt"

// A Part is one of the three parts of a full name.
type Part uint8

// A Gender is a grammatical gender.
type Gender uint8

// A Case is a grammatical case.
type Case uint8

// These start at 1, so that a field that was never set doesn't pass for masculine or nominative.
// They're in the order of grammar.stet.
const (
	Surname Part = iota + 1
	Given
	Patronymic
)

const (
	Masculine Gender = iota + 1
	Feminine
)

const (
	Nominative Case = iota + 1
	Genitive
	Dative
	Accusative
	Instrumental
	Locative
	Vocative
)

func (p Part) String() string { return label(p, "surname", "given", "patronymic") }

func (g Gender) String() string { return label(g, "masculine", "feminine") }

func (c Case) String() string {
	return label(c, "nominative", "genitive", "dative", "accusative", "instrumental", "locative", "vocative")
}

func label[T ~uint8](value T, labels ...string) string {
	if value == 0 || int(value) > len(labels) {
		return fmt.Sprintf("%T(%d)", value, uint8(value))
	}
	return labels[value-1]
}

// A Name is a surname, a given name or a patronymic.
type Name struct {
	Text     string // In the nominative.
	Recorded []RecordedForm
}

// A RecordedForm is how a person has had their own name written in one case. It always wins.
type RecordedForm struct {
	Case Case
	Form string
}

// A FullName leaves the zero Name in a part that the person doesn't have.
type FullName struct {
	Surname, Given, Patronymic Name
}

// MaxVariants is the most right forms that a case can have. They're numbered from 1, the usual one.
const MaxVariants = 3

// Variants has a variant number for each part of a full name. A part that's left zero gets 1.
type Variants struct {
	Surname, Given, Patronymic int
}

// Options says how to write a full name. Its zero value gives what InflectFull does.
type Options struct {
	Variants Variants

	// Puts the surname in capitals in the full name, and in its own Form and Forms, but not in its
	// Reasons. A form that's recorded for the case stays exactly as it was recorded.
	SurnameInCapitals bool
}

// A Source is where a form came from.
type Source string

const (
	FromRecord     Source = "recorded"
	FromNominative Source = "nominative"
	FromException  Source = "exception"
	FromEnding     Source = "ending"
)

// A Reason is one opinion on how to write a word.
type Reason struct {
	Source      Source
	Word, Form  string
	Line        int // In the rule file, or 0 if no rule gave the form.
	Explanation string
}

func (r Reason) String() string {
	text := fmt.Sprintf("%s → %s: %s", r.Word, r.Form, r.Explanation)
	if r.Line != 0 {
		text += fmt.Sprintf(" (line %d)", r.Line)
	}
	return text
}

// An Inflection is the answer for one part of a name. It has either a Form or a Review. With a
// Review, the Reasons are the opinions that a reviewer can choose from, if there are any.
type Inflection struct {
	Form    string
	Review  *Review
	Reasons []Reason
	Forms   []NumberedForm // The different forms that the numbers give, in order. None with a Review.
}

// A NumberedForm is a form, and the lowest variant number that gives it.
type NumberedForm struct {
	Number int
	Form   string
}

// A FullInflection has a Form only if every part is settled. A part that's missing is nil.
type FullInflection struct {
	Form                       string
	Surname, Given, Patronymic *Inflection
}

// A Doubt is why a person has to look at a name.
type Doubt string

const (
	// Equally good rules, or recorded forms, differ.
	Disagreement Doubt = "disagreement"

	// No exception or ending fits.
	NoRule Doubt = "no_rule"

	// In the nominative, the name is damaged: it has an invisible character, U+FFFD, no letter, or a
	// word that mixes Latin and Cyrillic. In another case, it has something besides Ukrainian letters,
	// apostrophes and hyphens, or a word begins or ends with an apostrophe.
	StrayCharacter Doubt = "stray_character"

	// A word has fewer than two letters, or is all ending.
	TooShort Doubt = "too_short"

	// The name or its recorded form has nothing but spaces and invisible characters, or a full name
	// has no parts.
	Blank Doubt = "blank"

	// Another case's recorded form isn't one that the rules give.
	DepartingRecord Doubt = "departing_record"
)

// A Review is the error for a name that the library can't settle.
type Review struct {
	Doubt   Doubt
	Message string
}

func (r *Review) Error() string { return "needs review: " + r.Message }

// A RuleError is a mistake in a rule file.
type RuleError struct {
	Line    int
	Message string
}

func (e *RuleError) Error() string { return fmt.Sprintf("line %d: %s", e.Line, e.Message) }

// DefaultMaxCombinations is used for a Query that sets no MaxCombinations.
const DefaultMaxCombinations = 1000

// A Query asks which names have an inflected form.
type Query struct {
	Form   string // At most 200 code points.
	Part   Part
	Gender Gender // If it's zero, both are tried.
	Case   Case   // If it's zero, all are tried.

	// Names that have recorded forms. Each is judged by those, in place of the same text without them.
	// The same name in other capitals, or with another apostrophe, is only suggested if one that's on
	// file takes the form too.
	OnFile []Name

	// The bases of a hyphenated form's words multiply, so a short form could have billions. This is
	// the most that are tried for one gender, case and variant number. It can't be negative.
	MaxCombinations int
}

// A BaseName is a name that InflectVariant turns into exactly the query's form, for this gender, case
// and number.
type BaseName struct {
	Name    Name
	Gender  Gender
	Case    Case
	Number  int // The lowest variant number that gives the form.
	Reasons []Reason
}

// TooManyCombinations is the error for a query that needs a higher MaxCombinations.
type TooManyCombinations struct {
	Limit int
}

func (e *TooManyCombinations) Error() string {
	return fmt.Sprintf("the form's words have more than %d combinations of bases (MaxCombinations)", e.Limit)
}

// FormTooLong is the error for a query whose Form has more than Limit code points.
type FormTooLong struct {
	Limit int
}

func (e *FormTooLong) Error() string {
	return fmt.Sprintf("the form is too long to look up: it has more than %d code points", e.Limit)
}
