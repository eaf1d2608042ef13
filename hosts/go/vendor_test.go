package tiebreak

import (
	"os"
	"os/exec"
	"path/filepath"
	"strings"
	"testing"
)

func TestExampleBuildsInAModuleThatVendors(t *testing.T) {
	module := folderWithExample(t)
	vendorInto(t, module)
	runIn(t, module, "go", "build")
	expectEqual(t, runIn(t, module, "./service"), readmeBlock(t, "text", ""))
}

// The table command's tests compare whole tables with the samples, and run here without vendoring too.
func TestVendoredPackageGivesTheSameTables(t *testing.T) {
	module := t.TempDir()
	for _, folder := range []string{"cmd", "sample"} {
		must(t, os.CopyFS(filepath.Join(module, folder), os.DirFS(folder)))
	}
	vendorInto(t, module)
	runIn(t, module, "go", "test", "./cmd/table")
}

// vendorInto sets up a module as README.md says, and vendors a copy of this package into it. That copy
// is then removed, so a build has only what's in vendor/, as it would on another machine.
func vendorInto(t *testing.T, module string) {
	original := t.TempDir()
	must(t, os.CopyFS(original, os.DirFS(".")))
	runIn(t, module, "go", "mod", "init", "service")
	runIn(t, module, "go", "mod", "edit", "-require", "tiebreak@v0.0.0", "-replace", "tiebreak="+original)
	runIn(t, module, "go", "mod", "vendor")
	must(t, os.RemoveAll(original))
}

func runIn(t *testing.T, folder, program string, args ...string) string {
	t.Helper()
	command := exec.Command(program, args...)
	command.Dir = folder
	command.Env = append(command.Environ(), "GOPROXY=off", "GOWORK=off")
	output, err := command.CombinedOutput()
	if err != nil {
		t.Fatalf("%s %s: %v\n%s", program, strings.Join(args, " "), err, output)
	}
	return string(output)
}

func must(t *testing.T, err error) {
	t.Helper()
	if err != nil {
		t.Fatal(err)
	}
}
