package main

import (
	"testing"

	"firmsim"
)

// watch shows each report from month 0 to the last.
func watch(t *testing.T, settings firmsim.Settings, last firmsim.Month, see func(firmsim.Report)) {
	t.Helper()
	simulation, err := firmsim.New(settings)
	if err != nil {
		t.Fatal(err)
	}
	defer simulation.Close()
	for range last + 1 {
		report, err := simulation.NextMonth()
		if err != nil {
			t.Fatal(err)
		}
		see(report)
	}
}
