package tiebreak

import (
	"os"
	"path/filepath"
	"strings"
	"testing"
)

func TestReadmeExampleRunsAsShown(t *testing.T) {
	project, err := filepath.Abs("../..")
	must(t, err)
	module := folderWithExample(t)
	for command := range strings.Lines(readmeBlock(t, "sh", "go mod init")) {
		words := strings.Fields(command)
		for i, word := range words {
			words[i] = strings.Replace(word, "PATH", project, 1)
		}
		runIn(t, module, words[0], words[1:]...)
	}
	expectEqual(t, runIn(t, module, "go", "run", "."), readmeBlock(t, "text", ""))
}

// folderWithExample returns a new folder that has README.md's program as its main.go.
func folderWithExample(t *testing.T) string {
	folder := t.TempDir()
	must(t, os.WriteFile(filepath.Join(folder, "main.go"), []byte(readmeBlock(t, "go", "package main")), 0o644))
	return folder
}

// readmeBlock returns README.md's first block of code that's in this language and begins with start.
func readmeBlock(t *testing.T, language, start string) string {
	t.Helper()
	readme, err := os.ReadFile("../../README.md")
	must(t, err)
	_, rest, found := strings.Cut(string(readme), "```"+language+"\n"+start)
	if !found {
		t.Fatalf("README.md has no %s block that begins with %q", language, start)
	}
	block, _, _ := strings.Cut(rest, "```")
	return start + block
}
