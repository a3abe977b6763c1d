// These tests call the library while Go's garbage collector runs. How much memory the library takes
// is tested in cmd/decline/memory_test.go, since that needs a process of its own.

package namecase

import (
	"runtime"
	"strings"
	"testing"
	"time"
	"unsafe"

	"namecase/internal/litter"
)

func TestBusyServerAndNoPatronymic(t *testing.T) {
	rules := sample(t)
	whileCollecting(t, 3*time.Second, func(round int) {
		// As in a server, each request has its own goroutine, and the name is part of a large body.
		answer := make(chan string)
		go func() {
			body := strings.Repeat("Петренко", 4000+round%3000)
			name := FullName{Surname: Name{Text: body[:len("Петренко")]}, Given: petrenko.Given}
			got, _ := rules.InflectFull(name, Masculine, Dative)
			answer <- got.Form
		}()
		expect(t, <-answer, "Петренку Андрієві")
	})
}

// The library leaves unset whatever an answer doesn't use, and Go must never take that for a pointer.
func TestNoCallShowsGoWhatWasLeftInMemory(t *testing.T) {
	rules := sample(t)
	calls := []func(){
		func() { Compile([]byte("a mistake")) },
		func() { rules.BaseNames(Query{Form: strings.Repeat("а", 201), Part: Surname}) },
		func() { empty, _ := Compile(nil); empty.Close() },
		func() {
			rules.BaseNames(Query{Form: "Петренка-Гнатюка", Part: Surname, MaxCombinations: 1})
		},
	}

	// Missing, settled, recorded, in doubt with and without reasons, and one that stops the call.
	names := []Name{{}, {Text: "Ілліч"}, {"", []RecordedForm{{Instrumental, "Яном"}}}, {Text: "Литвин"},
		{Text: "Smith"}, {Text: "\xff"}}
	for _, name := range names {
		calls = append(calls,
			func() { rules.Inflect(name, Surname, Masculine, Instrumental) },
			func() { rules.BaseNames(Query{Form: name.Text, Part: Surname, OnFile: []Name{name}}) })
		for _, given := range names {
			for _, patronymic := range names {
				full := FullName{name, given, patronymic}
				calls = append(calls,
					func() { rules.InflectFull(full, Masculine, Instrumental) },
					func() { rules.InflectFullWith(full, Masculine, Instrumental, capitals) })
			}
		}
	}

	// Go gives a large block whole pages, and an address in the unused part of the last is a bad pointer.
	block := make([]byte, 1<<20+1)
	defer runtime.KeepAlive(block)
	bad := uintptr(unsafe.Pointer(&block[len(block)-1])) + 1000

	whileCollecting(t, 2*time.Second, func(int) {
		runtime.LockOSThread()
		defer runtime.UnlockOSThread()
		for _, call := range calls {
			litter.Spread(bad)
			call()
		}
	})
}
