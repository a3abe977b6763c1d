package namecase

import (
	"runtime"
	"strings"
	"sync"
	"testing"
	"time"
)

// whileCollecting repeats work in several goroutines, with the garbage collector always running.
// The collector ends the whole process if it finds a bad pointer, so that's how these tests fail.
func whileCollecting(t *testing.T, length time.Duration, work func(round int)) {
	end := time.Now().Add(length)
	var done sync.WaitGroup
	for range 8 {
		done.Add(1)
		go func() {
			defer done.Done()
			for round := 0; time.Now().Before(end) && !t.Failed(); round++ {
				work(round)
			}
		}()
	}
	for time.Now().Before(end) {
		runtime.GC()
	}
	done.Wait()
}

func TestBusyServerAndNoPatronymic(t *testing.T) {
	rules := sample(t)
	whileCollecting(t, 3*time.Second, func(round int) {
		// As in a server, each request has its own goroutine, and the name is part of a large body.
		answer := make(chan string)
		go func() {
			body := strings.Repeat("Петренко", 4000+round%3000)
			name := FullName{Surname: Name{Text: body[:len("Петренко")]}, Given: petrenko.Given}
			got, _ := rules.InflectFull(name, Masculine, Dative)
			answer <- got.Form
		}()
		expect(t, <-answer, "Петренку Андрієві")
	})
}
