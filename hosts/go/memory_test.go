package tiebreak

import (
	"math/rand"
	"runtime/debug"
	"sync"
	"testing"
)

// Early in a season many teams are tied, so many rows have no reason.
func TestEarlyTablesSurviveGarbageCollection(t *testing.T) {
	defer debug.SetGCPercent(debug.SetGCPercent(1))
	rules := mustCompile(t, nationalRules)
	var group sync.WaitGroup
	for worker := range 16 {
		group.Add(1)
		go func() {
			defer group.Done()
			random := rand.New(rand.NewSource(int64(worker)))
			for range 2000 {
				season := roundRobin(4+random.Intn(17), func() int { return random.Intn(2) })
				season.Results = season.Results[:random.Intn(8)]
				rows, err := rules.Table(season)
				if err != nil || len(rows) != len(season.Teams) {
					t.Errorf("got %v, %v for %v", rows, err, season)
					return
				}
			}
		}()
	}
	group.Wait()
}
