package tiebreak

// This file copies values to and from the library, which makes all of the table's decisions.

// #cgo LDFLAGS: ${SRCDIR}/lib/libtiebreak.a
// #include <stdlib.h>
// #include "lib/tiebreak.h"
import "C"

import (
	"embed"
	"errors"
	"fmt"
	"runtime"
	"strings"
	"unicode/utf8"
	"unsafe"
)

// Go only knows that the package needs the files in lib/ if they're embedded. Then `go mod vendor`
// copies them, and the build cache notices a change. The linker leaves out the unused copy.
//
//go:embed lib
var _ embed.FS

// Rules are a competition's compiled rules. They never change, so goroutines may share them, and
// they're freed by the garbage collector.
type Rules struct{ handle *C.tiebreak_Rules }

// Compile compiles a competition's rules. A mistake in them is reported as a *RulesError.
func Compile(source string) (*Rules, error) {
	if !utf8.ValidString(source) {
		return nil, &RulesError{Message: "the rules aren't valid UTF-8"}
	}
	heap := newHeap()
	handle, err := compileIn(heap, source)
	if err != nil {
		freeHeap(heap)
		return nil, err
	}
	// The cleanup follows the handle and not the Rules, which a caller might copy.
	runtime.AddCleanup(handle, freeHeap, heap)
	return &Rules{handle}, nil
}

func compileIn(heap *C.tiebreak_Heap, source string) (*C.tiebreak_Rules, error) {
	text := C.tiebreak_Str{data: stringData(source), size: C.size_t(len(source))}
	var result C.tiebreak_RulesOrRulesError
	err := call(func() C.tiebreak_TryStatus { return C.tiebreak_try_compile(heap, text, &result) })
	if err != nil {
		return nil, err
	}
	if result.kind != C.tiebreak_RulesOrRulesError_ok {
		failure := (*C.tiebreak_RulesError)(unsafe.Pointer(&result.anon0))
		return nil, &RulesError{Line: int(failure.line), Message: goString(&failure.message)}
	}
	handle := *(*C.tiebreak_Rules)(unsafe.Pointer(&result.anon0))
	return &handle, nil
}

// Table returns the table as the season stands, best team first, with tied teams listed by name.
// A mistake in the season is reported as a *SeasonError.
func (r *Rules) Table(season Season) ([]Row, error) {
	if r == nil || r.handle == nil {
		return nil, errors.New("tiebreak: Rules have to come from Compile")
	}
	defer runtime.KeepAlive(r.handle)

	// Each call has its own heap, so one that stops can't take the rules with it.
	heap := newHeap()
	defer freeHeap(heap)
	var loan loan
	defer loan.Unpin()

	input := loan.season(season)
	if loan.err != nil {
		return nil, loan.err
	}
	var result C.tiebreak_RowListOrSeasonError
	err := call(func() C.tiebreak_TryStatus {
		return C.tiebreak_try_standings(heap, r.handle, &input, &result)
	})
	if err != nil {
		return nil, err
	}
	if result.kind != C.tiebreak_RowListOrSeasonError_ok {
		failure := (*C.tiebreak_SeasonError)(unsafe.Pointer(&result.anon0))
		return nil, &SeasonError{Message: goString(&failure.message)}
	}
	rows := (*C.tiebreak_RowList)(unsafe.Pointer(&result.anon0))
	return goSlice(rows.data, rows.size, goRow), nil
}

// call returns an error if the library stopped, as it would on a panic or a lack of memory.
func call(try func() C.tiebreak_TryStatus) error {
	// The reason for a stop is kept by the thread.
	runtime.LockOSThread()
	defer runtime.UnlockOSThread()
	if try() != C.tiebreak_RETURNED {
		return fmt.Errorf("tiebreak: %s", C.GoString(C.tiebreak_stopped()))
	}
	return nil
}

// The library keeps pointers to a heap, so it has to be in C's memory.
func newHeap() *C.tiebreak_Heap {
	heap := (*C.tiebreak_Heap)(C.malloc(C.sizeof_tiebreak_Heap))
	clear(unsafe.Slice((*byte)(unsafe.Pointer(heap)), C.sizeof_tiebreak_Heap))
	return heap
}

func freeHeap(heap *C.tiebreak_Heap) {
	C.tiebreak_free_heap(heap)
	C.free(unsafe.Pointer(heap))
}

// A loan pins the Go memory that the library reads during one call.
type loan struct {
	runtime.Pinner
	err error // The library would refuse text that isn't UTF-8, but wouldn't say which.
}

func (l *loan) season(season Season) (lent C.tiebreak_Season) {
	after := season.AfterSplit
	lent.has_split = C.bool(season.HasSplit)
	lent.teams.data, lent.teams.size = lendSlice(l, season.Teams, l.text)
	lent.results.data, lent.results.size = lend(l, marked(season.Results, after.Results, l.result))
	lent.penalties.data, lent.penalties.size = lend(l, append(
		marked(season.Penalties, after.Penalties, l.penalty),
		marked(season.Demotions, after.Demotions, l.demotion)...))
	lent.lots.data, lent.lots.size = lend(l, marked(season.Lots, after.Lots, l.lot))
	lent.bans.data, lent.bans.size = lendSlice(l, season.Bans, l.ban)
	lent.cup_winners.data, lent.cup_winners.size = lendSlice(l, season.CupWinners, l.cupWinner)
	lent.outsiders.data, lent.outsiders.size = lendSlice(l, season.Outsiders, l.text)
	return lent
}

func (l *loan) result(result Result, isAfterSplit bool) C.tiebreak_MatchResult {
	return C.tiebreak_MatchResult{
		home:           l.text(result.Home),
		away:           l.text(result.Away),
		home_goals:     C.int64_t(result.HomeGoals),
		away_goals:     C.int64_t(result.AwayGoals),
		is_after_split: C.bool(isAfterSplit),
	}
}

func (l *loan) penalty(penalty Penalty, isAfterSplit bool) C.tiebreak_Penalty {
	return C.tiebreak_Penalty{
		team:             l.text(penalty.Team),
		points:           C.int64_t(penalty.Points),
		fair_play_points: C.int64_t(penalty.FairPlayPoints),
		is_after_split:   C.bool(isAfterSplit),
	}
}

// The library marks a penalty as a demotion. Go has a type for it, so that a Penalty keeps its fields.
func (l *loan) demotion(demotion Demotion, isAfterSplit bool) C.tiebreak_Penalty {
	return C.tiebreak_Penalty{
		team:           l.text(demotion.Team),
		is_demotion:    true,
		is_after_split: C.bool(isAfterSplit),
	}
}

func (l *loan) lot(lot Lot, isAfterSplit bool) C.tiebreak_Lot {
	return C.tiebreak_Lot{
		team:           l.text(lot.Team),
		number:         C.int64_t(lot.Number),
		is_after_split: C.bool(isAfterSplit),
	}
}

func (l *loan) ban(ban Ban) C.tiebreak_Ban {
	return C.tiebreak_Ban{team: l.text(ban.Team), competition: l.text(ban.Competition)}
}

func (l *loan) cupWinner(winner CupWinner) C.tiebreak_CupWinner {
	return C.tiebreak_CupWinner{cup: l.text(winner.Cup), team: l.text(winner.Team)}
}

func (l *loan) text(text string) C.tiebreak_Text {
	if l.err == nil && !utf8.ValidString(text) {
		l.err = &SeasonError{Message: fmt.Sprintf("%q isn't valid UTF-8", text)}
	}
	data := stringData(text)
	l.Pin(data)
	return C.tiebreak_Text{data: data, size: C.size_t(len(text))}
}

func lendSlice[From, To any](l *loan, items []From, convert func(From) To) (*To, C.size_t) {
	lent := make([]To, len(items))
	for i, item := range items {
		lent[i] = convert(item)
	}
	return lend(l, lent)
}

func lend[T any](l *loan, items []T) (*T, C.size_t) {
	l.Pin(unsafe.SliceData(items))
	return unsafe.SliceData(items), C.size_t(len(items))
}

// The library has one list, and marks the entries from after the split. Go has two, since a new
// field in a Result, a Penalty or a Lot would break callers that write those without field names.
func marked[From, To any](before, after []From, convert func(From, bool) To) []To {
	lent := make([]To, 0, len(before)+len(after))
	for _, item := range before {
		lent = append(lent, convert(item, false))
	}
	for _, item := range after {
		lent = append(lent, convert(item, true))
	}
	return lent
}

func stringData(text string) *C.char { return (*C.char)(unsafe.Pointer(unsafe.StringData(text))) }

// The library's values are read where they lie. An optional that's none has junk in its pointers,
// which would crash the garbage collector if it were copied to Go's memory.
func goRow(row *C.tiebreak_Row) Row {
	return Row{
		Position: int(row.position),
		Team:     goString(&row.team),
		Tied:     bool(row.is_tied),
		Demoted:  bool(row.is_demoted),
		Record: Record{
			Played:        int(row.record.played),
			Won:           int(row.record.won),
			Drawn:         int(row.record.drawn),
			Lost:          int(row.record.lost),
			GoalsScored:   int(row.record.goals_scored),
			GoalsConceded: int(row.record.goals_conceded),
			Deducted:      int(row.record.deducted),
			Points:        int(row.record.points),
			LostToHalving: int(row.record.lost_to_halving),
		},
		Reason:        goReason(&row.reason),
		Explanation:   goString(&row.explanation),
		Qualification: goSlice(row.qualification.data, row.qualification.size, goPlace),
		Relegation:    goSlice(row.relegation.data, row.relegation.size, goPlace),
		Groups:        goSlice(row.groups.data, row.groups.size, goPlace),
	}
}

func goReason(optional *C.tiebreak_ReasonOrNone) *Reason {
	if !optional.is_some {
		return nil
	}
	reason := &optional.value
	title := C.tiebreak_measure_title(reason.measure)
	var among []string
	if reason.among.is_some {
		among = goSlice(reason.among.value.data, reason.among.value.size, goString)
	}
	return &Reason{
		Line:      int(reason.line),
		Measure:   C.GoStringN(title.data, C.int(title.size)),
		Among:     among,
		Value:     int(reason.value),
		NextValue: int(reason.next_value),
	}
}

func goPlace(place *C.tiebreak_Place) Place {
	return Place{Competition: goString(&place.competition), Certain: bool(place.is_certain)}
}

func goString(text *C.tiebreak_Text) string {
	return strings.Clone(unsafe.String((*byte)(unsafe.Pointer(text.data)), text.size))
}

func goSlice[From, To any](data *From, size C.size_t, convert func(*From) To) []To {
	var items []To
	originals := unsafe.Slice(data, size)
	for i := range originals {
		items = append(items, convert(&originals[i]))
	}
	return items
}
