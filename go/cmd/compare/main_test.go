package main

import (
	"strings"
	"testing"

	"firmsim"
)

// percentErrors returns the two methods' errors for one year, as they're printed.
func percentErrors(t *testing.T, settings firmsim.Settings) (naive, linked string) {
	var out strings.Builder
	if err := compare(&out, settings, 1); err != nil {
		t.Fatal(err)
	}
	words := strings.Fields(out.String())
	return words[len(words)-3], words[len(words)-1]
}

func TestBothMethodsAreRightWithPerfectNotices(t *testing.T) {
	settings := economy(2000, 1)
	settings.Reporting = firmsim.Reporting{}
	if naive, linked := percentErrors(t, settings); naive != "(+0%)" || linked != "(+0%)" {
		t.Errorf("the errors are %s and %s", naive, linked)
	}
}

func TestOnlyLinkingSeesThroughAChangeOfOwners(t *testing.T) {
	settings := economy(2000, 1)
	settings.Reporting = firmsim.Reporting{Reregistration: 1}
	if naive, linked := percentErrors(t, settings); naive == "(+0%)" || linked != "(+0%)" {
		t.Errorf("the errors are %s and %s", naive, linked)
	}
}
