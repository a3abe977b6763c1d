// Package namecase inflects Ukrainian personal names by rules that a linguist supplies.
package namecase

// #cgo CFLAGS: -I${SRCDIR}/lib
// #cgo LDFLAGS: ${SRCDIR}/lib/libnamecase.a
// #include <stdlib.h>
// #include <namecase.h>
import "C"

import (
	"cmp"
	_ "embed"
	"errors"
	"fmt"
	"runtime"
	"strings"
	"sync"
	"unsafe"
)

// Go's cache doesn't look at an archive in LDFLAGS, so this makes it notice a new one.
//
//go:embed lib/libnamecase.a
var _ string

// ErrClosed is the error for a call on Rules that have been closed.
var ErrClosed = errors.New("namecase: the rules are closed")

// ErrVariantNumber is the error for a variant number that isn't from 1 to MaxVariants.
var ErrVariantNumber = fmt.Errorf("namecase: a variant number has to be from 1 to %d", MaxVariants)

// Rules is a compiled rule file. Any number of goroutines may use it at once.
type Rules struct {
	mutex sync.RWMutex     // Calls share it, so Close waits for them.
	heap  *C.namecase_Heap // Owns all that book points to. It's nil once closed.
	book  C.namecase_Rulebook
}

// Compile compiles the contents of a rule file. A mistake in it is a *RuleError.
func Compile(source []byte) (*Rules, error) {
	heap := newInC[C.namecase_Heap]()
	input := C.namecase_Bytes{data: (*C.uint8_t)(unsafe.SliceData(source)), size: C.size_t(len(source))}
	result := newInC[C.namecase_RulebookOrRuleError]()
	defer C.free(unsafe.Pointer(result))
	err := try(func() C.namecase_TryStatus { return C.namecase_try_compile(heap, input, result) })
	if err == nil && result.kind == C.namecase_RulebookOrRuleError_failed {
		mistake := (*C.namecase_RuleError)(unsafe.Pointer(&result.anon0))
		err = &RuleError{Line: int(mistake.line), Message: goString(mistake.message)}
	}
	if err != nil {
		freeHeap(heap)
		return nil, err
	}
	return &Rules{heap: heap, book: *(*C.namecase_Rulebook)(unsafe.Pointer(&result.anon0))}, nil
}

// Close frees the rules, once the calls that are using them have returned.
func (r *Rules) Close() {
	r.mutex.Lock()
	defer r.mutex.Unlock()
	if r.heap != nil {
		freeHeap(r.heap)
		r.heap = nil
	}
}

// Inflect puts one part of a name into a case. If a person has to decide, the error is a *Review,
// and the Inflection has the reasoning but no Form.
func (r *Rules) Inflect(name Name, part Part, gender Gender, inCase Case) (Inflection, error) {
	return r.InflectVariant(name, part, gender, inCase, 1)
}

// InflectVariant is Inflect with a variant number. A word whose best rules don't all give the same
// variant of that number takes its usual form.
func (r *Rules) InflectVariant(name Name, part Part, gender Gender, inCase Case, number int) (Inflection, error) {
	if !isVariantNumber(number) {
		return Inflection{}, ErrVariantNumber
	}

	var answer Inflection
	result := newInC[C.namecase_Inflection]()
	defer C.free(unsafe.Pointer(result))
	err := r.call(func(heap *C.namecase_Heap, pins *runtime.Pinner) C.namecase_TryStatus {
		input := cName(name, pins)
		role := C.namecase_Role{part: cTag(part), gender: cTag(gender), case_: cTag(inCase)}
		return C.namecase_try_inflect(heap, &r.book, &input, &role, C.int64_t(number), result)
	}, func() error {
		answer = goInflection(*result)
		return asError(answer.Review)
	})
	return answer, err
}

// InflectFull puts a full name into a case, as surname, given name and patronymic. If a person has
// to decide on any part, the error is the first *Review, and only the parts are filled in.
func (r *Rules) InflectFull(name FullName, gender Gender, inCase Case) (FullInflection, error) {
	return r.InflectFullVariants(name, gender, inCase, Variants{})
}

// InflectFullVariants is InflectFull with a variant number for each part.
func (r *Rules) InflectFullVariants(name FullName, gender Gender, inCase Case, variants Variants) (FullInflection, error) {
	return r.InflectFullWith(name, gender, inCase, Options{Variants: variants})
}

// InflectFullWith is InflectFull with options, such as the surname in capitals.
func (r *Rules) InflectFullWith(name FullName, gender Gender, inCase Case, options Options) (FullInflection, error) {
	variants := options.Variants
	surname, given, patronymic := cmp.Or(variants.Surname, 1), cmp.Or(variants.Given, 1), cmp.Or(variants.Patronymic, 1)
	if !isVariantNumber(surname) || !isVariantNumber(given) || !isVariantNumber(patronymic) {
		return FullInflection{}, ErrVariantNumber
	}

	var answer FullInflection
	result := newInC[C.namecase_FullInflection]()
	defer C.free(unsafe.Pointer(result))
	err := r.call(func(heap *C.namecase_Heap, pins *runtime.Pinner) C.namecase_TryStatus {
		input := C.namecase_FullName{
			surname:    cOptionalName(name.Surname, pins),
			given:      cOptionalName(name.Given, pins),
			patronymic: cOptionalName(name.Patronymic, pins),
		}
		numbers := C.namecase_VariantNumbers{
			surname:    C.int64_t(surname),
			given:      C.int64_t(given),
			patronymic: C.int64_t(patronymic),
		}
		capitals := C.bool(options.SurnameInCapitals)
		return C.namecase_try_inflect_full(heap, &r.book, &input, cTag(gender), cTag(inCase), &numbers, capitals, result)
	}, func() error {
		form, review := goVerdict(result.verdict)
		answer = FullInflection{
			Form:       form,
			Surname:    goOptionalInflection(&result.surname),
			Given:      goOptionalInflection(&result.given),
			Patronymic: goOptionalInflection(&result.patronymic),
		}
		return asError(review)
	})
	return answer, err
}

func isVariantNumber(number int) bool { return 1 <= number && number <= MaxVariants }

// BaseNames lists the names that inflect to exactly the query's form, by gender, case and text.
// A query that's too large is a *FormTooLong or a *TooManyCombinations.
func (r *Rules) BaseNames(query Query) ([]BaseName, error) {
	if query.MaxCombinations < 0 {
		return nil, errors.New("namecase: MaxCombinations is negative")
	}

	var answer []BaseName
	result := newInC[C.namecase_BaseNameListOrFormTooLongOrTooManyCombinations]()
	defer C.free(unsafe.Pointer(result))
	err := r.call(func(heap *C.namecase_Heap, pins *runtime.Pinner) C.namecase_TryStatus {
		input := cQuery(query, pins)
		return C.namecase_try_base_names(heap, &r.book, &input, result)
	}, func() error {
		if result.kind == C.namecase_BaseNameListOrFormTooLongOrTooManyCombinations_failed {
			return goLookupError((*C.namecase_FormTooLongOrTooManyCombinations)(unsafe.Pointer(&result.anon0)))
		}
		list := (*C.namecase_BaseNameList)(unsafe.Pointer(&result.anon0))
		answer = goList(list.data, list.size, goBaseName)
		return nil
	})
	return answer, err
}

// call makes one call with a heap of its own, so that one that stops can't harm the rules. The
// result lives in that heap, and copyOut has to copy it before the heap is freed.
func (r *Rules) call(run func(*C.namecase_Heap, *runtime.Pinner) C.namecase_TryStatus, copyOut func() error) error {
	r.mutex.RLock()
	defer r.mutex.RUnlock()
	if r.heap == nil {
		return ErrClosed
	}

	var pins runtime.Pinner
	defer pins.Unpin()
	heap := newInC[C.namecase_Heap]()
	defer freeHeap(heap)
	if err := try(func() C.namecase_TryStatus { return run(heap, &pins) }); err != nil {
		return err
	}
	return copyOut()
}

// try reports why a call stopped. The library stops on a bad argument too, without saying which.
func try(run func() C.namecase_TryStatus) error {
	// The reason belongs to the thread.
	runtime.LockOSThread()
	defer runtime.UnlockOSThread()
	status := run()
	if status == C.namecase_RETURNED {
		return nil
	}
	reason := C.GoString(C.namecase_stopped())
	if status == C.namecase_PANICKED {
		reason += " (is every text UTF-8, and every Part, Gender and Case set?)"
	}
	return fmt.Errorf("namecase: the call stopped: %s", reason)
}

// newInC returns a zeroed T in C's memory, which is where all that the library writes to has to be.
// It keeps pointers to a heap, and it leaves junk in the parts of a result that aren't used. In Go's
// memory, the collector would take that junk for pointers, and end the process.
func newInC[T any]() *T {
	size := unsafe.Sizeof(*new(T))
	block := C.malloc(C.size_t(size))
	clear(unsafe.Slice((*byte)(block), size)) // As bytes, since it's junk until then.
	return (*T)(block)
}

func freeHeap(heap *C.namecase_Heap) {
	C.namecase_free_heap(heap)
	C.free(unsafe.Pointer(heap))
}

func asError(review *Review) error {
	if review == nil {
		return nil
	}
	return review
}

// The rest converts between Go's values and the library's. Arguments are lent, and results are
// copied. It has to stay in this file, or cgo finds two definitions of the header's structs.

var sources = [...]Source{
	C.namecase_Source_recorded:   FromRecord,
	C.namecase_Source_nominative: FromNominative,
	C.namecase_Source_exception:  FromException,
	C.namecase_Source_ending:     FromEnding,
}

var doubts = [...]Doubt{
	C.namecase_Doubt_disagreement:     Disagreement,
	C.namecase_Doubt_no_rule:          NoRule,
	C.namecase_Doubt_stray_character:  StrayCharacter,
	C.namecase_Doubt_too_short:        TooShort,
	C.namecase_Doubt_blank:            Blank,
	C.namecase_Doubt_departing_record: DepartingRecord,
}

// The library counts from 0. Go's zero becomes 255, which it rejects like any other bad tag.
func cTag[T Part | Gender | Case](value T) C.uint8_t { return C.uint8_t(value - 1) }

func cText(text string, pins *runtime.Pinner) C.namecase_Text {
	if text == "" {
		return C.namecase_Text{}
	}
	data := unsafe.StringData(text)
	pins.Pin(data)
	return C.namecase_Text{data: (*C.char)(unsafe.Pointer(data)), size: C.size_t(len(text))}
}

func cList[From, To any](items []From, pins *runtime.Pinner, convert func(From, *runtime.Pinner) To) (*To, C.size_t) {
	if len(items) == 0 {
		return nil, 0
	}
	list := make([]To, len(items))
	for i, item := range items {
		list[i] = convert(item, pins)
	}
	pins.Pin(&list[0])
	return &list[0], C.size_t(len(list))
}

func cRecordedForm(own RecordedForm, pins *runtime.Pinner) C.namecase_RecordedForm {
	return C.namecase_RecordedForm{case_: cTag(own.Case), form: cText(own.Form, pins)}
}

func cName(name Name, pins *runtime.Pinner) C.namecase_Name {
	result := C.namecase_Name{text: cText(name.Text, pins)}
	result.recorded.data, result.recorded.size = cList(name.Recorded, pins, cRecordedForm)
	return result
}

func cOptionalName(name Name, pins *runtime.Pinner) C.namecase_NameOrNone {
	isPresent := name.Text != "" || len(name.Recorded) > 0
	return C.namecase_NameOrNone{is_some: C.bool(isPresent), value: cName(name, pins)}
}

func cQuery(query Query, pins *runtime.Pinner) C.namecase_Query {
	result := C.namecase_Query{
		form:             cText(query.Form, pins),
		part:             cTag(query.Part),
		gender:           C.namecase_GenderOrNone{is_some: query.Gender != 0, value: cTag(query.Gender)},
		case_:            C.namecase_CaseOrNone{is_some: query.Case != 0, value: cTag(query.Case)},
		max_combinations: C.int64_t(cmp.Or(query.MaxCombinations, DefaultMaxCombinations)),
	}
	result.on_file.data, result.on_file.size = cList(query.OnFile, pins, cName)
	return result
}

func goString(text C.namecase_Text) string {
	return strings.Clone(unsafe.String((*byte)(unsafe.Pointer(text.data)), text.size))
}

func goList[From, To any](data *From, size C.size_t, convert func(From) To) []To {
	var list []To
	for _, item := range unsafe.Slice(data, size) {
		list = append(list, convert(item))
	}
	return list
}

func goReason(reason C.namecase_Reason) Reason {
	result := Reason{
		Source:      sources[reason.source],
		Word:        goString(reason.word),
		Form:        goString(reason.form),
		Explanation: goString(reason.explanation),
	}
	if reason.line.is_some {
		result.Line = int(reason.line.value)
	}
	return result
}

func goVerdict(verdict C.namecase_Verdict) (string, *Review) {
	if verdict.kind == C.namecase_Verdict_settled {
		return goString(*(*C.namecase_Text)(unsafe.Pointer(&verdict.anon0))), nil
	}
	review := (*C.namecase_Review)(unsafe.Pointer(&verdict.anon0))
	return "", &Review{Doubt: doubts[review.doubt], Message: goString(review.message)}
}

func goInflection(inflection C.namecase_Inflection) Inflection {
	form, review := goVerdict(inflection.verdict)
	reasons := goList(inflection.reasons.data, inflection.reasons.size, goReason)
	forms := goList(inflection.forms.data, inflection.forms.size, goNumberedForm)
	return Inflection{Form: form, Review: review, Reasons: reasons, Forms: forms}
}

func goNumberedForm(listed C.namecase_NumberedForm) NumberedForm {
	return NumberedForm{Number: int(listed.number), Form: goString(listed.form)}
}

// This takes a pointer, since copying a none would bring its unset value into Go's memory.
func goOptionalInflection(inflection *C.namecase_InflectionOrNone) *Inflection {
	if !inflection.is_some {
		return nil
	}
	result := goInflection(inflection.value)
	return &result
}

func goRecordedForm(own C.namecase_RecordedForm) RecordedForm {
	return RecordedForm{Case: Case(own.case_ + 1), Form: goString(own.form)}
}

func goBaseName(base C.namecase_BaseName) BaseName {
	recorded := goList(base.name.recorded.data, base.name.recorded.size, goRecordedForm)
	return BaseName{
		Name:    Name{Text: goString(base.name.text), Recorded: recorded},
		Gender:  Gender(base.role.gender + 1),
		Case:    Case(base.role.case_ + 1),
		Number:  int(base.number),
		Reasons: goList(base.reasons.data, base.reasons.size, goReason),
	}
}

func goLookupError(failure *C.namecase_FormTooLongOrTooManyCombinations) error {
	detail := unsafe.Pointer(&failure.anon0)
	if failure.kind == C.namecase_FormTooLongOrTooManyCombinations_FormTooLong {
		return &FormTooLong{Limit: int((*C.namecase_FormTooLong)(detail).limit)}
	}
	return &TooManyCombinations{Limit: int((*C.namecase_TooManyCombinations)(detail).limit)}
}
