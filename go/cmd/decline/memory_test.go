// These tests measure how much memory the library takes. They're here because a peak can only be
// read for a whole process, and the command is a small one.

package main

import (
	"fmt"
	"os"
	"os/exec"
	"path/filepath"
	"runtime"
	"strings"
	"syscall"
	"testing"
)

// With this set, the tests' binary is the command, so that a test can measure one run's memory.
const asCommand = "DECLINE_AS_COMMAND"

func TestMain(m *testing.M) {
	if os.Getenv(asCommand) != "" {
		main()
	}
	m.Run()
}

// measured runs the command on a rule file, and returns its output and the most memory that it took.
func measured(t *testing.T, source, args string) (out string, megabytes int64) {
	t.Helper()
	path := filepath.Join(t.TempDir(), "rules")
	if err := os.WriteFile(path, []byte(source), 0o600); err != nil {
		t.Fatal(err)
	}
	command := exec.Command(os.Args[0], append([]string{path}, strings.Fields(args)...)...)
	command.Env = append(os.Environ(), asCommand+"=1")
	printed, err := command.CombinedOutput()
	if err != nil {
		t.Fatalf("%s: %v: %s", args, err, printed)
	}

	bytes := command.ProcessState.SysUsage().(*syscall.Rusage).Maxrss
	if runtime.GOOS != "darwin" {
		bytes *= 1024
	}
	return string(printed), bytes / 1e6
}

// forRoots fills in format for each of the first roots from ббб to ррр, of which there are 1,000.
func forRoots(count int, format string) string {
	letters := []rune("бвгдклмнпр")
	var text strings.Builder
	for i := range count {
		fmt.Fprintf(&text, format, string([]rune{letters[i/100], letters[i/10%10], letters[i%10]}))
	}
	return text.String()
}

func changeAndClass(pairs int) string {
	return "change c:" + forRoots(pairs, " %[1]sіт>%[1]sот") + "\nclass k -: -а+c -у+c/-ові+c -а+c -ом+c -ові+c -е+c\n"
}

func TestAThousandPairsForAThousandNames(t *testing.T) {
	for _, line := range []string{"exception surname masculine %sіт: k\n", "ending surname masculine -%sіт: k\n"} {
		source := changeAndClass(1000) + forRoots(1000, line)
		for args, want := range map[string]string{
			"inflect -gender masculine -case genitive -surname Бвгіт":                  "Бвгота\n",
			"inflect -gender masculine -case dative -surname Ррріт -variant-surname 2": "Ррротові\n",
			"bases -part surname -gender masculine -case genitive -form Бвгота":        "Бвгіт (masculine, genitive)\n",
		} {
			out, megabytes := measured(t, source, args)
			var answers string
			for _, each := range strings.SplitAfter(out, "\n") {
				if !strings.HasPrefix(each, " ") { // The reasons are indented.
					answers += each
				}
			}
			if answers != want || megabytes >= 100 {
				t.Errorf("with %q, %s took %d MB and gave %s", line, args, megabytes, answers)
			}
		}
	}
}

// However a stem change is used, its pairs and its users cost no more together than they do apart.
func TestMemoryGrowsAsPairsPlusTheirUsers(t *testing.T) {
	const everyone = " surname,given,patronymic masculine,feminine "
	for _, user := range []string{
		"exception" + everyone + "%sіт: k\n",
		"ending" + everyone + "-%sіт: k\n",
		"class %s -: -а+c -у+c -а+c -ом+c -ові+c -е+c\n",
		"class %[1]s -: -%[1]sа+c/-%[1]sу+c - - - - -\nending surname masculine -%[1]sіт: %[1]s\n",
		"class %[1]s -%[1]s: -а+c - - - - -\nending surname masculine -%[1]s: %[1]s\n",
	} {
		peak := func(pairs, users int) int64 {
			_, megabytes := measured(t, changeAndClass(pairs)+forRoots(users, user), "bases -part surname -form Бббота")
			return megabytes
		}
		if together, apart := peak(400, 400), peak(400, 1)+peak(1, 400); together > apart {
			t.Errorf("with %q, they took %d MB together and %d MB apart", user, together, apart)
		}
	}
}
