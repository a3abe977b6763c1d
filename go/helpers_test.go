// The fixtures and helpers that the test files share.

package namecase

import (
	"os"
	"reflect"
	"runtime"
	"sync"
	"testing"
	"time"
)

var (
	petrenko   = FullName{Name{Text: "Петренко"}, Name{Text: "Андрій"}, Name{Text: "Ілліч"}}
	shevchenko = FullName{Name{Text: "Шевченко"}, Name{Text: "Тарас"}, Name{Text: "Григорович"}}
	capitals   = Options{SurnameInCapitals: true}
)

func sample(t testing.TB) *Rules {
	source, err := os.ReadFile("../rules/sample.rules")
	if err != nil {
		t.Fatal(err)
	}
	return compiled(t, string(source))
}

func compiled(t testing.TB, source string) *Rules {
	rules, err := Compile([]byte(source))
	if err != nil {
		t.Fatal(err)
	}
	t.Cleanup(rules.Close)
	return rules
}

func expect[T any](t *testing.T, got, want T) {
	t.Helper()
	if !reflect.DeepEqual(got, want) {
		t.Errorf("got %+v, want %+v", got, want)
	}
}

// whileCollecting repeats work in several goroutines, with the garbage collector always running.
// The collector ends the whole process if it finds a bad pointer, so that's how a test can fail.
func whileCollecting(t *testing.T, length time.Duration, work func(round int)) {
	end := time.Now().Add(length)
	var done sync.WaitGroup
	for range 8 {
		done.Add(1)
		go func() {
			defer done.Done()
			for round := 0; time.Now().Before(end) && !t.Failed(); round++ {
				work(round)
			}
		}()
	}
	for time.Now().Before(end) {
		runtime.GC()
	}
	done.Wait()
}
