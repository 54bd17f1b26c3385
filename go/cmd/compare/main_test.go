package main

import (
	"errors"
	"strings"
	"syscall"
	"testing"

	"firmsim"
)

// percentErrors returns the two methods' errors for one year, as they're printed.
func percentErrors(t *testing.T, settings firmsim.Settings) (naive, linked string) {
	var out strings.Builder
	if err := compare(&out, settings, 1); err != nil {
		t.Fatal(err)
	}
	words := strings.Fields(out.String())
	return words[len(words)-3], words[len(words)-1]
}

func TestBothMethodsAreRightWithPerfectNotices(t *testing.T) {
	settings := economy(2000, 1)
	settings.Reporting = firmsim.Reporting{}
	if naive, linked := percentErrors(t, settings); naive != "(+0%)" || linked != "(+0%)" {
		t.Errorf("the errors are %s and %s", naive, linked)
	}
}

func TestOnlyLinkingSeesThroughAChangeOfOwners(t *testing.T) {
	settings := economy(2000, 1)
	settings.Reporting = firmsim.Reporting{Reregistration: 1}
	if naive, linked := percentErrors(t, settings); naive == "(+0%)" || linked != "(+0%)" {
		t.Errorf("the errors are %s and %s", naive, linked)
	}
}

func expectTable(t *testing.T, settings firmsim.Settings, years int, want string) {
	t.Helper()
	var out strings.Builder
	if err := compare(&out, settings, years); err != nil {
		t.Fatal(err)
	}
	if got := "\n" + out.String(); got != want {
		t.Errorf("got%swant%s", got, want)
	}
}

func TestTheOrdinaryTableIsTheReadmes(t *testing.T) {
	expectTable(t, economy(20_000, 1), 3, `
year  workplaces    opened             naive            linked
   1       26186      2961       3970 (+34%)       3249 (+10%)
   2       26402      3071       4137 (+35%)       3460 (+13%)
   3       26355      2956       3926 (+33%)       3298 (+12%)
`)
}

func TestTheRecessionsTableIsTheReadmes(t *testing.T) {
	expectTable(t, withRecession(economy(20_000, 1), 20_000), 5, `
year  workplaces    opened             naive            linked
   1       26186      2961       3829 (+29%)       3253 (+10%)
   2       22864      1624        561 (-65%)        516 (-68%)
   3       25060      4802        4820 (+0%)       4272 (-11%)
   4       25294      2952       5581 (+89%)       4745 (+61%)
   5       25431      2976       3934 (+32%)       3307 (+11%)
`)
}

func TestTheShopsDoNotSwampASmallIndustry(t *testing.T) {
	large := economy(0, 1).Industries[0]
	small := large
	large.Firms, small.Firms = 100_000, 100
	settings := firmsim.Settings{Seed: 1, Industries: []firmsim.Industry{large, small}, MainIndustryMonths: 24}
	var got int64
	watch(t, settings, 120, func(report firmsim.Report) { got = report.Truth.Counts[1].Workplaces })
	if got < 60 || got > 220 {
		t.Errorf("the small industry has %d workplaces, want from 60 to 220", got)
	}
}

// smallDisk is full after some number of writes.
type smallDisk struct{ writes int }

func (d *smallDisk) Write(data []byte) (int, error) {
	if d.writes == 0 {
		return 0, syscall.ENOSPC
	}
	d.writes--
	return len(data), nil
}

func TestATableThatIsCutShortIsAnError(t *testing.T) {
	for lines := range 3 {
		if err := compare(&smallDisk{lines}, economy(100, 1), 2); !errors.Is(err, syscall.ENOSPC) {
			t.Errorf("with room for %d lines, the error is %v", lines, err)
		}
	}
}
