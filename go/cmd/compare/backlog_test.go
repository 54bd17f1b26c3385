package main

import (
	"maps"
	"reflect"
	"testing"

	"firmsim"
)

type arrival struct {
	undated firmsim.Notice
	source  firmsim.Source
}

// throughMonth25 returns each month's truth, and how often each notice arrived.
func throughMonth25(t *testing.T, settings firmsim.Settings) ([]firmsim.Truth, map[arrival]int) {
	var truths []firmsim.Truth
	received := map[arrival]int{}
	watch(t, settings, 25, func(report firmsim.Report) {
		truths = append(truths, report.Truth)
		for i, notice := range report.Notices {
			notice.Dated = firmsim.None
			received[arrival{notice, report.Truth.Sources[i]}]++
		}
	})
	return truths, received
}

func TestTwoYearsOfBacklogOnlyDelay(t *testing.T) {
	settings := economy(20_000, 1)
	free, want := throughMonth25(t, settings)
	settings.Reforms = []firmsim.Reform{{From: 25, Reporting: settings.Reporting}}
	settings.Reporting.Capacity = 500
	limited, got := throughMonth25(t, settings)

	if limited[24].Waiting == 0 {
		t.Error("there was no backlog")
	}
	for month, truth := range limited {
		truth.Sources, truth.Waiting = free[month].Sources, 0
		if !reflect.DeepEqual(truth, free[month]) {
			t.Errorf("month %d's truth differs in more than its sources and what's waiting", month)
		}
	}
	if !maps.Equal(got, want) {
		t.Error("the runs received different notices")
	}
}
