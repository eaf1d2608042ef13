package tiebreak

import (
	"go/ast"
	"go/importer"
	"go/parser"
	"go/token"
	"go/types"
	"os/exec"
	"slices"
	"strings"
	"testing"
)

// The library leaves junk in an optional that's none, and Go's collector would follow that as a
// pointer. So such values have to stay in the library's memory, and be read through pointers.
func TestNoVariableHoldsACopyOfAnOptional(t *testing.T) {
	positions, info := checkedPackage(t)

	arguments := map[*types.TypeParam][]types.Type{}
	for name, instance := range info.Instances {
		if generic, ok := info.Uses[name].Type().(*types.Signature); ok {
			for i := range generic.TypeParams().Len() {
				parameter := generic.TypeParams().At(i)
				arguments[parameter] = append(arguments[parameter], instance.TypeArgs.At(i))
			}
		}
	}

	var hasOptional func(types.Type) bool
	hasOptional = func(held types.Type) bool {
		if parameter, ok := held.(*types.TypeParam); ok {
			return slices.ContainsFunc(arguments[parameter], hasOptional)
		}
		record, ok := held.Underlying().(*types.Struct)
		return ok && slices.ContainsFunc(slices.Collect(record.Fields()), func(field *types.Var) bool {
			return field.Name() == "is_some" || hasOptional(field.Type())
		})
	}

	sawOptional := false
	for name, object := range info.Defs {
		variable, ok := object.(*types.Var)
		if !ok || !hasOptional(variable.Type()) {
			continue
		}
		sawOptional = true
		if !variable.IsField() {
			t.Errorf("%s: %s holds a copy of an optional", positions.Position(name.Pos()), name)
		}
	}
	if !sawOptional {
		t.Error("the library's optionals weren't recognized")
	}
}

// checkedPackage returns this package's types, as they are once cgo has translated it.
func checkedPackage(t *testing.T) (*token.FileSet, *types.Info) {
	list, err := exec.Command("go", "list", "-compiled", "-f", `{{join .CompiledGoFiles "\n"}}`).Output()
	if err != nil {
		t.Fatal(err)
	}
	positions := token.NewFileSet()
	var files []*ast.File
	for path := range strings.Lines(string(list)) {
		file, err := parser.ParseFile(positions, strings.TrimSpace(path), nil, 0)
		if err != nil {
			t.Fatal(err)
		}
		files = append(files, file)
	}
	info := &types.Info{
		Defs:      map[*ast.Ident]types.Object{},
		Uses:      map[*ast.Ident]types.Object{},
		Instances: map[*ast.Ident]types.Instance{},
	}
	config := types.Config{Importer: importer.Default()}
	if _, err := config.Check("tiebreak", positions, files, info); err != nil {
		t.Fatal(err)
	}
	return positions, info
}
