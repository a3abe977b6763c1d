package namecase

import (
	"os"
	"os/exec"
	"path/filepath"
	"regexp"
	"testing"
)

func TestTheReadmesProgramPrintsWhatItShows(t *testing.T) {
	readme, err := os.ReadFile("../README.md")
	if err != nil {
		t.Fatal(err)
	}
	program := regexp.MustCompile("(?s)```go\n(package main\n.*?)```").FindSubmatch(readme)
	shown := regexp.MustCompile(`\$ go run \./example\n +(.*\n)`).FindSubmatch(readme)
	if program == nil || shown == nil {
		t.Fatal("README.md lacks the program or its output")
	}

	path := filepath.Join(t.TempDir(), "main.go")
	if err := os.WriteFile(path, program[1], 0o600); err != nil {
		t.Fatal(err)
	}
	command := exec.Command("go", "run", path)
	command.Stderr = os.Stderr
	printed, err := command.Output()
	expect(t, err, nil)
	expect(t, string(printed), string(shown[1]))
}
